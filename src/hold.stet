// What it means to keep a hold. The villages that are to stay where they are form a list named
// `held`.

pub spec fn moves_none_of(held: [Size], before: [Size], after: [Size]) -> Bool {
  every village in held { after.get(village) == before.get(village) }
}
