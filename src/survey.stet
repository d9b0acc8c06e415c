// Works through a whole notebook, to give one finding for each mask in each session.
import time
import ./combine { Series }
import ./figure { Figure }
import ./guide
import ./notebook { Dial, Divisions, Mask, Mirror, Notebook, Pass, Percent, Session }
import ./turns
import ./verdict

part offsets

// A reading that was left out. The ring counts from 0.
pub data Flag { line: Int, ring: Int, digits: Int }

// What polishing did since an earlier session. Each change is in one ring's height, in nanometers.
pub data Effect { since: Int, before: Figure, changes: List<Int> }

pub data Finding {
  session: Int,  // counts from 1, in order of date
  date: time.Date,
  title: Text,
  mask: Mask,
  pass_count: Int,
  pinned_count: Int,
  flags: List<Flag>,
  assumes_parabola: Bool,
  figure: Figure?,
  effect: Effect?,
}

// A flag for each of the pass's readings that has no position, in the order taken.
spec fn left_out(pass: Pass, positions: [Int?]) -> [Flag] {
  if positions.size == 0 or positions.size > pass.readings.size { return [] }
  last = positions.size - 1
  before = left_out(pass, positions[..last])
  if positions[last] is not none { return before }
  ring = if pass.direction is :outward { last } else { pass.readings.size - 1 - last }
  before + [Flag { line: pass.line, ring, digits: pass.readings[last].digits }]
}

spec fn all_left_out(passes: [Pass], positions: [List<Int?>]) -> [Flag] {
  if passes.size == 0 or passes.size > positions.size { return [] }
  last = passes.size - 1
  all_left_out(passes[..last], positions) + left_out(passes[last], positions[last])
}

fn flags(passes: [Pass], positions: [List<Int?>]) -> List<Flag> {
  proved require positions.size == passes.size
  proved require every at, pass in passes { positions[at].size == pass.readings.size }
  claim result == all_left_out(passes, positions)

  var found = List<Flag>()
  for done, pass in passes {
    for at, position in positions[done] {
      invariant found
        == all_left_out(passes[..done], positions) + left_out(pass, positions[done][..at])

      if position is none {
        found.push(Flag {
          line: pass.line,
          ring: pass.ring_at(at),
          digits: pass.readings[at].digits,
        })
      }
    }
  }

  found
}

// The session doesn't say what to expect, though it matters to the turn counts. A flagged reading
// has no position, so it also matters if just one of a sphere and a parabola leaves it out.
spec fn needs_expect_line(book: Notebook, session: Session, series: Series) -> Bool {
  session.expected_correction is none and any done, pass in series.passes {
    as_sphere = turns.count(book.mirror, book.dial, 0, series)[done]
    as_parabola = turns.count(book.mirror, book.dial, 100, series)[done]
    any at in 0..pass.readings.size { as_sphere[at] != as_parabola[at] }
  }
}

// With neither an expect line nor a doubt, expecting a sphere would give the very same shape.
pub proof fn guess_does_no_harm(book: Notebook, session: Session, series: Series) {
  require session.expected_correction is none, not needs_expect_line(book, session, series)

  // The proof says nothing of a call that panics.
  require turns.count(book.mirror, book.dial, 0, series) returns _
  require turns.count(book.mirror, book.dial, 100, series) returns _

  spec as_sphere = turns.count(book.mirror, book.dial, 0, series)
  spec as_parabola = turns.count(book.mirror, book.dial, 100, series)
  claim identical(
    figure.measure(book.mirror, book.dial, series, as_parabola),
    figure.measure(book.mirror, book.dial, series, as_sphere),
  )

  prove as_sphere == as_parabola
}

// Every two neighboring rings were kept together in one of the passes.
spec fn has_every_step(book: Notebook, session: Session, series: Series) -> Bool {
  positions = turns.count(book.mirror, book.dial, session.expected_correction else 100, series)
  every ring in 0..series.mask.ring_count() - 1 {
    series.rows(positions).any(row => combine.has_step(row, ring))
  }
}

// Returns all that a series shows by itself, which leaves out only its effect.
fn examine(book: Notebook, number: Int, session: Session, series: Series) -> Finding {
  claim result.session == number and result.date == session.date and result.effect is none
  claim result.mask == series.mask and result.pass_count == series.passes.size
  claim result.pinned_count == series.passes.count(pass => pass.is_pinned())
  claim result.assumes_parabola == needs_expect_line(book, session, series)
  claim if is_trusted(result) { has_every_step(book, session, series) }

  spec counted = turns.count(book.mirror, book.dial, session.expected_correction else 100, series)
  claim result.flags == all_left_out(series.passes, counted)
  claim identical(result.figure, figure.measure(book.mirror, book.dial, series, counted))

  positions = turns.count(book.mirror, book.dial, turns.expected_correction(session), series)

  // With no expect line, those are a parabola's counts, and a sphere's may differ.
  assumes_parabola = session.expected_correction is none
    and positions != turns.count(book.mirror, book.dial, 0, series)

  Finding {
    session: number,
    date: session.date,
    title: "{session.date} {session.note}".trim_end(),
    mask: series.mask,
    pass_count: series.passes.size,
    pinned_count: series.passes.count(pass => pass.is_pinned()),
    flags: flags(series.passes, positions),
    assumes_parabola,
    figure: figure.measure(book.mirror, book.dial, series, positions),
    effect: none,
  }
}

// Where a mask has a pinned pass, no expect line changes what's found, and none is asked for.
pub proof fn pins_override_any_guess(
  book: Notebook,
  number: Int,
  session: Session,
  guess: Percent?,
  series: Series,
) {
  require any pass in series.passes {
    pass.readings[0].turns is not none and pass.readings[pass.readings.size - 1].turns is not none
  }

  // The proof says nothing of a call that panics.
  require examine(book, number, session, series) returns _
  require examine(book, number, Session { ..session, expected_correction: guess }, series) returns _

  claim not examine(book, number, session, series).assumes_parabola
  claim identical(
    examine(book, number, Session { ..session, expected_correction: guess }, series),
    examine(book, number, session, series),
  )
}

fn Finding.sound_figure(self) -> Figure? {
  claim identical(result, if is_trusted(self) { @figure } else { none })

  shape = try @figure
  if verdict.is_sound(shape, @assumes_parabola) { shape } else { none }
}

// The finding has a shape, and neither its turn counts nor any of its rings is in doubt.
pub spec fn is_trusted(finding: Finding) -> Bool {
  not finding.assumes_parabola
    and finding.figure is some(shape)
    and every ring in shape.rings { verdict.is_settled(ring) }
}

spec fn is_change(effect: Effect, from: Finding, to: Finding) -> Bool {
  from.figure is some(before)
    and to.figure is some(now)
    and effect.since == from.session
    and identical(effect.before, before)
    and effect.changes.size == now.rings.size <= before.rings.size
    and every at, change in effect.changes {
      change == now.rings[at].height() - before.rings[at].height()
    }
}

// A trusted shape's effect is the change since the last trusted one with its mask, if there is one.
// No other shape has an effect.
spec fn is_right_effect(effect: Effect?, earlier: [Finding], latest: Finding) -> Bool {
  last = earlier.find_last_where(each => each.mask == latest.mask and is_trusted(each))
  if is_trusted(latest) and last is some(at) {
    effect is some(found) and is_change(found, earlier[at], latest)
  } else {
    effect is none
  }
}

// Compares with the last sound figure from the same mask. Another mask's rings are other glass.
fn effect(earlier: [Finding], latest: Finding) -> Effect? {
  claim is_right_effect(result, earlier, latest)

  now = try latest.sound_figure()
  for finding in reverse earlier {
    if finding.mask == latest.mask and finding.sound_figure() is some(before) {
      changes =
        List.filled_by(now.rings.size, at => now.rings[at].height() - before.rings[at].height())
      return Effect { since: finding.session, before, changes }
    }
  }

  none
}

// Returns the dates' indexes, earliest first. It sees only the dates, so no reading can sway it.
fn date_order(dates: [time.Date]) -> List<Int> {
  claim is_permutation(result, range_list(0, dates.size))
  claim every at in 1..result.size {
    (first, second) = (result[at - 1], result[at])
    dates[first] < dates[second] or (dates[first] == dates[second] and first < second)
  }

  List.filled_by(dates.size, at => at).sorted_by(at => dates[at])
}

pub fn by_date(sessions: [Session]) -> List<Session> {
  claim every at in 1..result.size { result[at - 1].date <= result[at].date }
  claim result == date_order(sessions.map(session => session.date)).map(at => sessions[at])

  date_order(sessions.map(session => session.date)).map(at => sessions[at])
}

// Each session's number, with each mask that it uses.
spec fn headings(sessions: [Session]) -> [(Int, Mask)] {
  claim every (number, _) in result { 1 <= number <= sessions.size }
  claim every later in 0..result.size {
    every at in 0..later {
      result[at].0 <= result[later].0 and result[at] != result[later]
    }
  }

  last = sessions.last() else return []
  headings(sessions[..sessions.size - 1])
    + combine.masks_used(last.passes).map(mask => (sessions.size, mask))
}

// Apart from its effect, the finding comes from just the passes with its mask in its session.
spec fn has_own_passes(finding: Finding, book: Notebook, sessions: [Session]) -> Bool {
  if not (1 <= finding.session <= sessions.size) { return false }
  session = sessions[finding.session - 1]
  series = combine.with_mask(session.passes, finding.mask)
  examine(book, finding.session, session, series) returns _
    and identical(
      Finding { ..finding, effect: none },
      examine(book, finding.session, session, series),
    )
}

pub fn findings(book: Notebook) -> List<Finding> {
  // Each mask in each session has one finding, and no other pass has any part in it.
  claim result.map(finding => (finding.session, finding.mask)) == headings(by_date(book.sessions))
  claim every finding in result { has_own_passes(finding, book, by_date(book.sessions)) }

  claim every at, finding in result { is_right_effect(finding.effect, result[..at], finding) }

  // Only a trusted shape gives an effect, or advice to polish or to stop. None of those rests on a
  // step that no pass measured.
  claim every finding in result {
    if is_trusted(finding) {
      session = by_date(book.sessions)[finding.session - 1]
      has_every_step(book, session, combine.with_mask(session.passes, finding.mask))
    }
  }

  // Nobody is told that polishing did something before it was done.
  claim every finding in result {
    if finding.effect is some(change) { change.since < finding.session }
  }

  // Neither end of an effect rests on turn counts that were only assumed.
  claim every finding in result {
    if finding.effect is some(change) {
      not finding.assumes_parabola and any earlier in result {
        earlier.session == change.since
          and earlier.mask == finding.mask
          and not earlier.assumes_parabola
      }
    }
  }

  sessions = by_date(book.sessions)
  var found = List<Finding>()
  for at, session in sessions {
    invariant found.map(each => (each.session, each.mask)) == headings(sessions[..at])

    for next, series in combine.by_mask(session.passes) {
      invariant found.map(each => (each.session, each.mask))
        == headings(sessions[..at])
          + combine.masks_used(session.passes)[..next].map(mask => (at + 1, mask))
      invariant every each in found { has_own_passes(each, book, sessions) }
      invariant every done, each in found { is_right_effect(each.effect, found[..done], each) }

      finding = examine(book, at + 1, session, series)
      found.push(Finding { ..finding, effect: effect(found, finding) })
    }
  }

  found
}

// The findings end with the last session's, and those have just the masks that it used.
pub proof fn last_session_is_found(book: Notebook, mask: Mask) {
  require findings(book) returns _

  spec found = findings(book)
  claim every finding in found {
    finding.session <= found[found.size - 1].session <= book.sessions.size
  }

  claim (any finding in found {
    finding.session == book.sessions.size and finding.mask == mask
  })
    == (by_date(book.sessions).last() is some(last)
      and any pass in last.passes { pass.mask == mask })

  sessions = by_date(book.sessions)
  last_headings(sessions, mask)
}

proof fn last_headings(sessions: [Session], mask: Mask) {
  claim headings(sessions).has((sessions.size, mask))
    == (sessions.last() is some(last) and any pass in last.passes { pass.mask == mask })

  if sessions.last() is some(last) {
    prove not headings(sessions[..sessions.size - 1]).has((sessions.size, mask))
  }
}
