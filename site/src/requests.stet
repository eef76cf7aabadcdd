// What the viewer has asked for since the last frame.
import browser
import ./world { Request }

var waiting: List<Request> = []

pub fn ask(request: Request) {
  @waiting.push(request)

  // The diary is about to go, and the focus may be in it.
  if request is :close_diary | :carry_on { Window.focus("diary-button") }
}

pub fn ask_all(asked: [Request]) {
  for request in asked { ask(request) }
}

pub fn take_all() -> List<Request> { replace(edit @waiting, []) }
