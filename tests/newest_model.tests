// Compares `newest` with the ticket's words: take the dropped versions out of the input, one at a
// time, and ask the slow models of pairs and spans about what's left.

import lookback { Pair, Part, Policy, Portion, Refusal, Report }
import random
import lookback/newest { References, Tie }
import ./model { Calendar, Call, Pairs, Row, WrongStep }
import ./span_model { SpanCall }

// A row's reference and revision are at its id. Only `asked.call` is used for pairs.
pub data NewestCall {
  asked: SpanCall,
  is_span: Bool,
  references: List<Int>,
  revisions: List<Int>,
  equality: Equality,
  scope: References,
}

// A caller's `==` may see more than a comparison uses, or less, or find nothing equal at all.
pub type Equality = by_id | by_reference | like_nan

// A row as the package is given it.
type Item { row: Row, tag: F64 }

Item is Equal {
  fn equals(self, other: Item) -> Bool { @tag == other.tag }
}

pub type Answer = pairs(Pairs) | report(Report<Int, Int>) | refused(Refusal) | tied(Tie)

pub fn answer(ask: fn() -> Answer fails Refusal | Tie) -> Answer {
  ask() catch failure {
    match failure {
      Refusal(refusal) => :refused(refusal)
      Tie(tie) => :tied(tie)
    }
  }
}

fn NewestCall.reference_of(self, row: Row) -> Int { @references[row.id] }

fn NewestCall.revision_of(self, row: Row) -> Int { @revisions[row.id] }

fn NewestCall.item_of(self, row: Row) -> Item {
  tag = match @equality {
    :by_id => F64(row.id)
    :by_reference => F64(@reference_of(row))
    :like_nan => 0.0 / 0.0
  }

  Item { row, tag }
}

fn rows_of(items: [Item]) -> List<Row> { items.map(item => item.row) }

fn answer_of_pairs(pairs: [Pair<Item, Int, Int>]) -> Answer {
  :pairs(pairs.map(pair => Pair {
    series: pair.series,
    period: pair.period,
    items: rows_of(pair.items),
    counterpart: match pair.counterpart {
      :found(parts) => :found(parts.map(part => Part {
        period: part.period,
        items: rows_of(part.items),
        cutoff: part.cutoff,
      }))
      :missing(gap) => :missing(gap)
      :ambiguous(periods) => :ambiguous(periods)
    },
    cutoff: pair.cutoff,
  }))
}

fn NewestCall.actual(self) -> Answer {
  @actual_by(period => @asked.call.calendar.step_back(period))
}

pub fn NewestCall.actual_by(self, step_back: fn(Int) -> List<Int>) -> Answer {
  Call { rows, calendar, policy, cutoff } = @asked.call
  items = rows.map(row => @item_of(row))
  match (@is_span, cutoff) {
    (false, none) => answer_of_pairs(
      newest.compare(
        items,
        item => model.key_of(item.row),
        step_back,
        policy,
        item => @reference_of(item.row),
        item => @revision_of(item.row),
        @scope,
      )
    )
    (false, some(now)) => answer_of_pairs(
      newest.compare_to_date(
        items,
        item => model.key_of(item.row),
        step_back,
        policy,
        now,
        item => item.row.elapsed,
        period => calendar.lengths[period],
        item => @reference_of(item.row),
        item => @revision_of(item.row),
        @scope,
      )
    )
    (true, none) => :report(
      newest.compare_span(
        items,
        item => model.key_of(item.row),
        step_back,
        policy,
        @asked.span,
        item => @asked.amounts[item.row.id],
        (series, period) => @asked.incomplete.has((series, period)),
        item => @reference_of(item.row),
        item => @revision_of(item.row),
        @scope,
      )
    )
    (true, some(now)) => :report(
      newest.compare_span_to_date(
        items,
        item => model.key_of(item.row),
        step_back,
        policy,
        now,
        item => item.row.elapsed,
        period => calendar.lengths[period],
        @asked.span,
        item => @asked.amounts[item.row.id],
        (series, period) => @asked.incomplete.has((series, period)),
        item => @reference_of(item.row),
        item => @revision_of(item.row),
        @scope,
      )
    )
  }
}

fn NewestCall.name_of(self, row: Row) -> (Int, Int, Int) {
  (row.series, row.period, @reference_of(row))
}

fn NewestCall.is_same_figure(self, row: Row, other: Row) -> Bool {
  match @scope {
    :within_period => @name_of(row) == @name_of(other)
    :across_input => @reference_of(row) == @reference_of(other)
  }
}

fn NewestCall.is_repeat(self, row: Row, other: Row) -> Bool {
  if @name_of(row) != @name_of(other) { return false }
  if @asked.call.cutoff is not none and row.elapsed != other.elapsed { return false }
  if @is_span { return @asked.amounts[row.id] == @asked.amounts[other.id] }
  @item_of(row) == @item_of(other)
}

// Both versions of a tie are kept here, so an answer that either could change would show it.
pub fn NewestCall.kept(self) -> List<Row> {
  rows = @asked.call.rows
  var kept = List<Row>()
  for row in rows {
    is_corrected = rows.any(other => {
      @is_same_figure(row, other) and @revision_of(other) > @revision_of(row)
    })

    if not is_corrected and not kept.any(other => @is_repeat(row, other)) { kept.push(row) }
  }

  kept
}

fn NewestCall.tied(self) -> List<Row> {
  kept = @kept()
  kept.filter(row => kept.count(other => @is_same_figure(row, other)) > 1)
}

// Fails with any refusal that NOTES.md puts before a tie.
fn NewestCall.checked_periods(self) -> List<Int> {
  call = Call { ..@asked.call, rows: [] }
  reached = List.filled_by((call.cutoff?.period else 4) + 1, i => i)
  span = reached.filter(period => @is_span and @asked.span.has(period))
  span_model.check(call, span)
  if @is_span {
    span + span.flat_map(period => span_model.chosen(call, period))
  } else {
    reached
  }
}

fn NewestCall.expected(self) -> Answer {
  periods = @checked_periods()
  for (series, period, reference) in @tied().map(row => @name_of(row)).sorted() {
    if periods.has(period) {
      fail Tie { series: "{series}", period: "{period}", reference: "{reference}" }
    }
  }

  call = Call { ..@asked.call, rows: @kept() }
  if @is_span {
    return :report(span_model.expected(SpanCall { ..@asked, call }))
  }

  :pairs(model.model(call.rows, call.calendar, call.policy, call.cutoff))
}

// Some calls have one reference, and some have so few revisions that ties are common. A few rows
// are sent twice. References that hold across the input are more varied, or few rows would be kept.
pub fn draw_newest(call: Call, edit rng: random.Rng) -> NewestCall {
  scope = References.all[rng.below(2)]
  reference_count = 1 + rng.below(if scope == :across_input { 30 } else { 3 })
  revision_count = [3, 20, 1000][rng.below(3)]
  references = call.rows.map(_ => rng.below(reference_count))
  revisions = call.rows.map(_ => rng.below(revision_count) - revision_count / 2)

  var asked = span_model.draw_span(call, edit rng)
  asked.call.rows += call.rows.filter(_ => rng.below(8) == 0)
  equality = Equality.all[rng.below(3)]
  var drawn = NewestCall {
    asked,
    is_span: rng.below(2) == 0,
    references,
    revisions,
    equality,
    scope,
  }

  for _ in 0..rng.below(3) { drawn.send_again(edit rng) }
  drawn
}

// Sends a row again at the same revision, under a new id, and with at most one other change.
fn NewestCall.send_again(edit self, edit rng: random.Rng) {
  original = rng.choice(@asked.call.rows) else return
  var row = Row { ..original, id: @references.size }, amount = @asked.amounts[original.id]
  match rng.below(6) {
    0 => amount = rng.below(21) - 10
    1 => row.elapsed = rng.below(@asked.call.calendar.lengths[row.period] + 1)
    2 => row.series = 1 - row.series
    3 => row.period = rng.below(5)
    else => {}
  }

  @references.push(@reference_of(original))
  @revisions.push(@revision_of(original))
  @asked.amounts.push(amount)
  @asked.call.rows.push(row)
}

test "the newest alone agrees with the model" (
  calendar: Calendar,
  drawn: Policy,
  portion: Portion,
  seed: u64,
) {
  var rng = random.new(seed)
  for call in model.draw_calls(calendar, drawn, portion, edit rng) {
    asked = draw_newest(call, edit rng)
    expect answer(() => asked.actual()) == answer(() => asked.expected())
  }
}

fn NewestCall.answer_by_id(self) -> Answer {
  given = answer(() => @actual())
  if given is :pairs(pairs) { :pairs(model.by_id(pairs)) } else { given }
}

test "shuffling the versions changes no pairing, report, tie or refusal" (
  calendar: Calendar,
  drawn: Policy,
  portion: Portion,
  seed: u64,
) {
  var rng = random.new(seed)
  for call in model.draw_calls(calendar, drawn, portion, edit rng) {
    var asked = draw_newest(call, edit rng)

    // Pairs hand back the first copy of a repeat, so its copies have to be the same row.
    if not asked.is_span and asked.equality == :by_reference { asked.equality = :by_id }

    var shuffled = copy asked
    rng.shuffle(edit shuffled.asked.call.rows)
    rng.shuffle(edit shuffled.asked.span)
    expect shuffled.answer_by_id() == asked.answer_by_id()
  }
}

// A change to the draws could leave the tests here passing, with ties never tried or always there.
test "in each comparison, the draws reach a tie that's refused, one that isn't, and none at all" {
  calendar = Calendar {
    steps: [:one(0), :nothing, :two(1, 0), :one(0), :three(0, 2, 0)],
    lengths: [9, 0, 7, 4, 5],
    wrong_step: WrongStep { period: 3, is_ahead: false, is_first: false },
  }

  policy = Policy { no_period: :report, several_periods: :together, several_items: :refuse }
  var rng = random.new(1), seen = Set<(Bool, Bool, References, Text)>()
  for _ in 0..100 {
    for call in model.draw_calls(calendar, policy, :same_time, edit rng) {
      asked = draw_newest(call, edit rng)
      given = answer(() => asked.actual())
      expect given == answer(() => asked.expected())

      outcome: Text = match given {
        :refused(_) => continue
        :tied(_) => "refused"
        :pairs(_) | :report(_) => if asked.tied().size > 0 { "let by" } else { "none" }
      }

      seen.add((asked.is_span, call.cutoff is none, asked.scope, outcome))
    }
  }

  // `compare` checks every period, so it lets no tie by.
  expect seen.size == (4 * 3 - 1) * 2
  for scope in References.all { expect not seen.has((false, true, scope, "let by")) }
}
