// Why the composition table never leaves out a relation that real spans can have.
part of relations

proof fn columns_are_right(a: Span, b: Span) {
  claim relation_between(a, b).start_to_start == order_of(a.start, b.start)
  claim relation_between(a, b).start_to_end == order_of(a.start, b.end)
  claim relation_between(a, b).end_to_start == order_of(a.end, b.start)
  claim relation_between(a, b).end_to_end == order_of(a.end, b.end)
}

spec fn order_of(first: Int, second: Int) -> Order {
  if first < second { :earlier } else if first == second { :same } else { :later }
}

proof fn real_spans_form_triangles(a: Span, b: Span, c: Span) {
  claim can_form_triangle(relation_between(a, b), relation_between(b, c), relation_between(a, c))

  columns_are_right(a, b)
  columns_are_right(b, c)
  columns_are_right(a, c)
}

proof fn a_half_has(mask: Mask, relation: Relation) {
  require has(mask, relation)
  claim has(mask_of_half(halves(mask).0), relation) or has(mask_of_half(halves(mask).1), relation)
}

proof fn masks_keep_triangles(first: Mask, second: Mask, r: Relation, s: Relation, t: Relation) {
  require has(first, r), has(second, s), can_form_triangle(r, s, t)
  claim has(compose_halves(halves(first).0, halves(second).0), t)
    or has(compose_halves(halves(first).0, halves(second).1), t)
    or has(compose_halves(halves(first).1, halves(second).0), t)
    or has(compose_halves(halves(first).1, halves(second).1), t)

  a_half_has(first, r)
  a_half_has(second, s)
}
