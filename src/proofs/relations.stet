// Why the composition table never leaves out a relation that real spans can have.
part of relations

proof fn real_spans_form_triangles(a: Span, b: Span, c: Span) {
  claim can_form_triangle(relation_between(a, b), relation_between(b, c), relation_between(a, c))
}

proof fn masks_keep_triangles(first: Mask, second: Mask, r: Relation, s: Relation, t: Relation) {
  require has(first, r), has(second, s), can_form_triangle(r, s, t)
  claim has(compose_halves(halves(first).0, halves(second).0), t)
    or has(compose_halves(halves(first).0, halves(second).1), t)
    or has(compose_halves(halves(first).1, halves(second).0), t)
    or has(compose_halves(halves(first).1, halves(second).1), t)
}
