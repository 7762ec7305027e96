// Lists that stand for sets, such as a card's parts or its builders.

pub spec fn is_union<T: Equal>(all: [T], own: [T], more: [T]) -> Bool {
  (every item: T { all.has(item) == (own.has(item) or more.has(item)) })
    and (not own.all_distinct(item => item) or all.all_distinct(item => item))
}

pub fn add_missing<T: Equal + Copy + Owned>(edit items: List<T>, more: [T]) {
  claim is_union(items, old items, more)

  for item in more {
    if not items.has(item) { items.push(item) }
  }
}
