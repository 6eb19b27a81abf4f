part of records

proof fn same_cover_same_shortfalls(a: [Span], b: [Span]) {
  require every minute: Int { covers(a, minute) == covers(b, minute) }
  claim every limit: Limit {
    every end: Int { is_short(limit, a, end) == is_short(limit, b, end) }
  }
}
