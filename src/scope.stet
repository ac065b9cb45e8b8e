// What each name means at some point in a screen description. An inner name hides an outer one.

pub type Scope<T> { outermost: Map<Text, T> = Map(), inner: List<Map<Text, T>> = [] }

pub fn Scope.new<T>() -> Scope<T> { Scope {} }

pub fn Scope.enter(edit self) { @inner.push(Map()) }

pub fn Scope.leave(edit self) { _ = @inner.pop() else panic("each leave follows an enter") }

pub fn Scope.define(edit self, name: Str, take meaning: T) {
  if edit @inner.last() is some(names) { names[name] = meaning } else { @outermost[name] = meaning }
}

pub fn Scope.find(self, name: Str) -> read T? {
  for names in reverse @inner {
    if names.has(name) { return names.get(name) }
  }

  @outermost.get(name)
}
