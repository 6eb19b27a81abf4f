part of records

proof fn same_cover_same_shortfalls(a: [Span], b: [Span]) {
  require every minute: Int { covers(a, minute) == covers(b, minute) }
  claim every limit: Limit {
    every end: Int { is_short(limit, a, end) == is_short(limit, b, end) }
  }
}

proof fn same_times_are_held(breaches: [Breach], explained: [Shortfall]) {
  require explained.size == breaches.size
  require every at, shortfall in explained { shortfall.ends == breaches[at].ends }
  claim every time: Int {
    covers(breaches.map(breach => breach.ends), time)
      == any shortfall in explained { shortfall.holds(time) }
  }
}
