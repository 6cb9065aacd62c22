// The three generations that every figure is split into.

pub type Generation = grandparents | parents | children

// One value for each generation.
pub data PerGeneration<T> { grandparents: T, parents: T, children: T }

pub fn PerGeneration.new<T: Owned>(value_for: fn(Generation) -> T) -> PerGeneration<T> {
  PerGeneration {
    grandparents: value_for(:grandparents),
    parents: value_for(:parents),
    children: value_for(:children),
  }
}

pub fn PerGeneration.among<T: Copy>(self, generation: Generation) -> T {
  match generation {
    :grandparents => @grandparents
    :parents => @parents
    :children => @children
  }
}
