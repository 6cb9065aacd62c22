// The three generations that every figure is split into.

pub type Generation = grandparents | parents | children

// One value for each generation.
pub data PerGeneration<T> { grandparents: T, parents: T, children: T }

pub fn PerGeneration.new<T: Owned>(value_for: fn(Generation) -> T) -> PerGeneration<T> {
  PerGeneration {
    grandparents: value_for(:grandparents),
    parents: value_for(:parents),
    children: value_for(:children),
  }
}

pub fn PerGeneration.among<T: Copy>(self, generation: Generation) -> T {
  // Most claims about figures call this, so they wouldn't notice a slip in it.
  claim if generation is :grandparents { identical(result, @grandparents) }
  claim if generation is :parents { identical(result, @parents) }
  claim if generation is :children { identical(result, @children) }

  match generation {
    :grandparents => @grandparents
    :parents => @parents
    :children => @children
  }
}
