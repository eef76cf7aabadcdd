// A vicuña as it was saved before it could be called.
data Uncallable is Bytes {
  family: Family,
  gait: Gait,
  calf: Calf?,
  activity: Activity,
  wayfinder: Wayfinder,
  last_descent: Tally?,
  has_drunk: Bool,
  is_home: Bool,
  rank: F32,
  spot: Place?,
  spent_by_sunrise: Int,
  eaten: Int,
  pause: F32,
}

pub fn bytes_before_calls(members: [Vicuna]) -> List<u8> {
  bytes.encode(members.map(member => Uncallable {
    family: member.family,
    gait: member.gait,
    calf: member.calf,
    activity: member.activity,
    wayfinder: member.wayfinder,
    last_descent: member.last_descent,
    has_drunk: member.has_drunk,
    is_home: member.is_home,
    rank: member.rank,
    spot: member.spot,
    spent_by_sunrise: member.spent_by_sunrise,
    eaten: member.eaten,
    pause: member.pause,
  }))
}
