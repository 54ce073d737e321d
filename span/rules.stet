// The terms that a span's claims are written in. None of this is compiled.

part of lookback

// Whether a total is the exact sum of these amounts, or is none because there aren't any.
pub spec fn is_total_of(total: Int?, amounts: [Int]) -> Bool {
  match total {
    some(sum) => amounts.size > 0 and sum == amounts.sum()
    none => amounts.size == 0
  }
}

pub spec fn is_too_large(amounts: [Int]) -> Bool {
  not (Int.min_value() <= amounts.sum() <= Int.max_value())
}

internal spec fn posted_on<Series, Period>(
  postings: [Posting<Series, Period>],
  side: Side,
) -> [Int] {
  postings.filter(posting => posting.side == side).map(posting => posting.amount)
}

internal spec fn of_kind<Series, Period>(
  postings: [Posting<Series, Period>],
  kind: Kind,
) -> [Posting<Series, Period>] {
  postings.filter(posting => posting.kind == kind)
}

internal spec fn are_sums_of<Series, Period>(
  sums: Sums,
  postings: [Posting<Series, Period>],
) -> Bool {
  is_total_of(sums.current, posted_on(postings, :current))
    and is_total_of(sums.earlier, posted_on(postings, :earlier))
}

internal spec fn are_totals_of<Series, Period>(
  totals: Totals,
  postings: [Posting<Series, Period>],
) -> Bool {
  opaque

  are_sums_of(totals.like_for_like, of_kind(postings, :like_for_like))
    and are_sums_of(totals.current_only, of_kind(postings, :current_only))
    and are_sums_of(totals.earlier_only, of_kind(postings, :earlier_only))
    and are_sums_of(totals.incomplete, of_kind(postings, :incomplete))
    and are_sums_of(totals.all, postings)
}

// Whether each key that has a posting is listed once, in order, with the totals of its own
// postings.
internal spec fn are_totals_by<Series, Period, K: Ordered>(
  listed: [(K, Totals)],
  postings: [Posting<Series, Period>],
  key_of: fn(Posting<Series, Period>) -> K,
) -> Bool {
  (every j in 0..listed.size {
    every i in 0..j { listed[i].0 < listed[j].0 }
  })
    and (every posting in postings {
      any one in listed { one.0 == key_of(posting) }
    })
    and every one in listed {
      (any posting in postings { key_of(posting) == one.0 })
        and are_totals_of(one.1, postings.filter(posting => key_of(posting) == one.0))
    }
}

internal spec fn has_large_side<Series, Period>(postings: [Posting<Series, Period>]) -> Bool {
  is_too_large(posted_on(postings, :current)) or is_too_large(posted_on(postings, :earlier))
}

internal spec fn has_large_total<Series, Period>(postings: [Posting<Series, Period>]) -> Bool {
  opaque

  has_large_side(of_kind(postings, :like_for_like))
    or has_large_side(of_kind(postings, :current_only))
    or has_large_side(of_kind(postings, :earlier_only))
    or has_large_side(of_kind(postings, :incomplete))
    or has_large_side(postings)
}

internal spec fn has_large_total_by<Series, Period, K: Equal>(
  postings: [Posting<Series, Period>],
  key_of: fn(Posting<Series, Period>) -> K,
) -> Bool {
  any posting in postings {
    has_large_total(postings.filter(other => key_of(other) == key_of(posting)))
  }
}
