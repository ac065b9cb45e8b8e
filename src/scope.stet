// What each name means at some point in a screen description. An inner name hides an outer one.

pub type Scope<T> { globals: Map<Text, T> = Map(), locals: List<Map<Text, T>> = [] }

pub fn Scope.new<T>() -> Scope<T> { Scope {} }

pub fn Scope.enter(edit self) { @locals.push(Map()) }

pub fn Scope.leave(edit self) { _ = @locals.pop() else panic("each leave follows an enter") }

pub fn Scope.define(edit self, name: Str, take meaning: T) {
  if edit @locals.last() is some(names) { names[name] = meaning } else { @globals[name] = meaning }
}

pub fn Scope.find(self, name: Str) -> read T? {
  for names in reverse @locals {
    if names.has(name) { return names.get(name) }
  }

  @globals.get(name)
}

// Hides every local name, as a panel's body needs, until `restore` is given the result.
pub fn Scope.set_aside(edit self) -> List<Map<Text, T>> { replace(edit @locals, []) }

pub fn Scope.restore(edit self, take locals: List<Map<Text, T>>) { @locals = locals }
