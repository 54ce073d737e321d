// Compares `newest` with the ticket's words: take the dropped versions out of the input, one at a
// time, and ask the slow models of pairs and spans about what's left.

import lookback { Policy, Portion, Refusal, Report }
import random
import lookback/newest { Tie }
import ./model { Calendar, Call, Pairs, Row, WrongStep }
import ./span_model { SpanCall }

// A row's reference and revision are at its id. Only `asked.call` is used for pairs.
data NewestCall { asked: SpanCall, is_span: Bool, references: List<Int>, revisions: List<Int> }

type Answer = pairs(Pairs) | report(Report<Int, Int>) | refused(Refusal) | tied(Tie)

fn answer(ask: fn() -> Answer fails Refusal | Tie) -> Answer {
  ask() catch failure {
    match failure {
      Refusal(refusal) => :refused(refusal)
      Tie(tie) => :tied(tie)
    }
  }
}

fn NewestCall.reference_of(self, row: Row) -> Int { @references[row.id] }

fn NewestCall.revision_of(self, row: Row) -> Int { @revisions[row.id] }

fn NewestCall.actual(self) -> Answer {
  Call { rows, calendar, policy, cutoff } = @asked.call
  match (@is_span, cutoff) {
    (false, none) => :pairs(
      newest.compare(
        rows,
        model.key_of,
        period => calendar.step_back(period),
        policy,
        row => @reference_of(row),
        row => @revision_of(row),
      )
    )
    (false, some(now)) => :pairs(
      newest.compare_to_date(
        rows,
        model.key_of,
        period => calendar.step_back(period),
        policy,
        now,
        row => row.elapsed,
        period => calendar.lengths[period],
        row => @reference_of(row),
        row => @revision_of(row),
      )
    )
    (true, none) => :report(
      newest.compare_span(
        rows,
        model.key_of,
        period => calendar.step_back(period),
        policy,
        @asked.span,
        row => @asked.amounts[row.id],
        (series, period) => @asked.incomplete.has((series, period)),
        row => @reference_of(row),
        row => @revision_of(row),
      )
    )
    (true, some(now)) => :report(
      newest.compare_span_to_date(
        rows,
        model.key_of,
        period => calendar.step_back(period),
        policy,
        now,
        row => row.elapsed,
        period => calendar.lengths[period],
        @asked.span,
        row => @asked.amounts[row.id],
        (series, period) => @asked.incomplete.has((series, period)),
        row => @reference_of(row),
        row => @revision_of(row),
      )
    )
  }
}

fn NewestCall.figure_of(self, row: Row) -> (Int, Int, Int) {
  (row.series, row.period, @reference_of(row))
}

// Both versions of a tie are kept here, so an answer that either could change would show it.
fn NewestCall.kept(self) -> List<Row> {
  rows = @asked.call.rows
  var kept = List<Row>()
  for row in rows {
    is_corrected = rows.any(other => {
      @figure_of(other) == @figure_of(row) and @revision_of(other) > @revision_of(row)
    })

    if not is_corrected { kept.push_unique(row) }
  }

  kept
}

// Fails with any refusal that NOTES.md puts before a tie.
fn NewestCall.checked_periods(self) -> List<Int> {
  call = Call { ..@asked.call, rows: [] }
  reached = List.filled_by((call.cutoff?.period else 4) + 1, i => i)
  span = reached.filter(period => @is_span and @asked.span.has(period))
  span_model.check(call, span)
  if @is_span {
    span + span.flat_map(period => span_model.chosen(call, period))
  } else {
    reached
  }
}

fn NewestCall.expected(self) -> Answer {
  rows = @kept()
  periods = @checked_periods()
  figures = rows.map(row => @figure_of(row))
  for (series, period, reference) in figures.sorted() {
    if periods.has(period) and figures.count(other => other == (series, period, reference)) > 1 {
      fail Tie { series: "{series}", period: "{period}", reference: "{reference}" }
    }
  }

  call = Call { ..@asked.call, rows }
  if @is_span {
    return :report(span_model.expected(SpanCall { ..@asked, call }))
  }

  :pairs(model.model(rows, call.calendar, call.policy, call.cutoff))
}

// Some calls have one reference, and some have so few revisions that ties are common. A few rows
// are sent twice.
fn draw_newest(call: Call, edit rng: random.Rng) -> NewestCall {
  reference_count = 1 + rng.below(3)
  revision_count = [3, 20, 1000][rng.below(3)]
  references = call.rows.map(_ => rng.below(reference_count))
  revisions = call.rows.map(_ => rng.below(revision_count) - revision_count / 2)

  var asked = span_model.draw_span(call, edit rng)
  asked.call.rows += call.rows.filter(_ => rng.below(8) == 0)
  NewestCall { asked, is_span: rng.below(2) == 0, references, revisions }
}

test "the newest alone agrees with the model" (
  calendar: Calendar,
  drawn: Policy,
  portion: Portion,
  seed: u64,
) {
  var rng = random.new(seed)
  for call in model.draw_calls(calendar, drawn, portion, edit rng) {
    asked = draw_newest(call, edit rng)
    expect answer(() => asked.actual()) == answer(() => asked.expected())
  }
}

fn NewestCall.answer_by_id(self) -> Answer {
  given = answer(() => @actual())
  if given is :pairs(pairs) { :pairs(model.by_id(pairs)) } else { given }
}

test "shuffling the versions changes no pairing, report, tie or refusal" (
  calendar: Calendar,
  drawn: Policy,
  portion: Portion,
  seed: u64,
) {
  var rng = random.new(seed)
  for call in model.draw_calls(calendar, drawn, portion, edit rng) {
    asked = draw_newest(call, edit rng)
    var shuffled = copy asked
    rng.shuffle(edit shuffled.asked.call.rows)
    rng.shuffle(edit shuffled.asked.span)
    expect shuffled.answer_by_id() == asked.answer_by_id()
  }
}

// A change to the draws could leave the tests here passing, with ties never tried or always there.
test "in each comparison, the draws reach a tie that's refused, one that isn't, and none at all" {
  calendar = Calendar {
    steps: [:one(0), :nothing, :two(1, 0), :one(0), :three(0, 2, 0)],
    lengths: [9, 0, 7, 4, 5],
    wrong_step: WrongStep { period: 3, is_ahead: false, is_first: false },
  }

  policy = Policy { no_period: :report, several_periods: :together, several_items: :refuse }
  var rng = random.new(1), seen = Set<(Bool, Bool, Text)>()
  for _ in 0..100 {
    for call in model.draw_calls(calendar, policy, :same_time, edit rng) {
      asked = draw_newest(call, edit rng)
      given = answer(() => asked.actual())
      expect given == answer(() => asked.expected())

      figures = asked.kept().map(row => asked.figure_of(row))
      outcome: Text = match given {
        :refused(_) => continue
        :tied(_) => "refused"
        :pairs(_) | :report(_) => if Set.of(figures).size < figures.size {
          "let by"
        } else {
          "none"
        }
      }

      seen.add((asked.is_span, call.cutoff is none, outcome))
    }
  }

  // `compare` checks every period, so it lets no tie by.
  expect seen.size == 4 * 3 - 1 and not seen.has((false, true, "let by"))
}
