// Works through a whole notebook, to give one finding for each mask in each session.
import ./combine { Series }
import ./figure { Figure }
import ./notebook { Mask, Notebook, Session }
import ./turns
import ./verdict

// A reading that was left out. The ring counts from 0.
pub data Flag { line: Int, ring: Int, digits: Int }

// What polishing did since an earlier session. Each change is in one ring's height, in nanometers.
pub data Effect { since: Int, before: Figure, changes: List<Int> }

pub data Finding {
  session: Int,  // counts from 1, in order of date
  title: Text,
  mask: Mask,
  pass_count: Int,
  flags: List<Flag>,
  assumes_parabola: Bool,
  figure: Figure?,
  effect: Effect?,
}

fn flags(book: Notebook, session: Session, series: Series) -> List<Flag> {
  var found = List<Flag>()
  for pass in series.passes {
    positions = turns.restore(book.mirror, book.dial, turns.expected_correction(session), pass)
    for at, position in positions {
      if position is none {
        found.push(Flag { line: pass.line, ring: pass.ring_at(at), digits: pass.readings[at] })
      }
    }
  }

  found
}

// Returns whether the session doesn't say what to expect, though it matters to the turn counts.
fn assumes_parabola(book: Notebook, session: Session, series: Series) -> Bool {
  session.expected_correction is none and series.passes.any(pass => {
    turns.restore(book.mirror, book.dial, 0, pass)
      != turns.restore(book.mirror, book.dial, 100, pass)
  })
}

fn Finding.sound_figure(self) -> Figure? {
  shape = try @figure
  if verdict.is_sound(shape, @assumes_parabola) { shape } else { none }
}

// Compares with the last sound figure from the same mask. Another mask's rings are other glass.
fn effect(earlier: [Finding], latest: Finding) -> Effect? {
  now = try latest.sound_figure()
  for finding in reverse earlier {
    if finding.mask == latest.mask and finding.sound_figure() is some(before) {
      changes = List.filled_by(now.rings.size, at => now.rings[at].height - before.rings[at].height)
      return Effect { since: finding.session, before, changes }
    }
  }

  none
}

pub fn findings(book: Notebook) -> List<Finding> {
  // Neither end of an effect rests on turn counts that were only assumed.
  claim every finding in result {
    if finding.effect is some(change) {
      not finding.assumes_parabola and any earlier in result {
        earlier.session == change.since
          and earlier.mask == finding.mask
          and not earlier.assumes_parabola
      }
    }
  }

  var found = List<Finding>()
  for at, session in book.sessions.sorted_by(each => each.date) {
    for series in combine.by_mask(session.passes) {
      finding = Finding {
        session: at + 1,
        title: "{session.date} {session.note}".trim_end(),
        mask: series.mask,
        pass_count: series.passes.size,
        flags: flags(book, session, series),
        assumes_parabola: assumes_parabola(book, session, series),
        figure: figure.measure(book.mirror, book.dial, turns.expected_correction(session), series),
        effect: none,
      }

      found.push(Finding { ..finding, effect: effect(found, finding) })
    }
  }

  found
}
