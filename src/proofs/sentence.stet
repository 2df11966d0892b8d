// Why a comparison's mask allows just the spans that its word is true of.
part of sentence

spec fn Comparison.keyword(self) -> Keyword {
  match self {
    :before => :relation(:before)
    :after => :relation(:after)
    :during => :relation(:during)
    :when => :when
  }
}

proof fn mask_has_its_meaning(edge: Edge, comparison: Comparison, other_edge: Edge?) {
  claim if mask_for(edge, comparison, other_edge) is some(mask) {
    every a: Span, b: Span {
      has(mask, relation_between(a, b)) == is_true_of(comparison.keyword(), edge, other_edge, a, b)
    }
  }
}
