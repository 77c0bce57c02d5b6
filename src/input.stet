// Reads the file that describes a footing. README.md gives its format.
import ./action { Action }
import ./bearing { Limit }
import ./contact { Contact }
import ./footing { Footing }
import ./fraction { Fraction }
import ./geometry { Point }
import ./mistake { Mistake, mistake_on }
import ./names { Names }
import ./polygon { Flaw, Polygon }
import ./statement { Statement, each_statement }
import ./undercut { Depth, Undercut }
import ./washout { Washout }
import ./word { Word }

part draft, combinations

// The loads, combinations and washouts are by name, in the file's order.
pub type Design {
  pub readonly footing: Footing,
  pub readonly full_support: Contact,
  pub readonly loads: Map<Text, Point>,
  pub readonly combinations: Map<CombinationName, Combination>,
  pub readonly washouts: Map<Text, Washout>,
}
  // Finding the ground is slow, so it's kept with the shapes that it was found from.
  claim @footing.contact([]) == @full_support
  claim every _, washout in @washouts { @footing.contact(washout.portions) == washout.ground }

  // Every washout has less ground than full support.
  claim every _, washout in @washouts { washout.leaves_less_than(@full_support) }

  // A report that counts overloads leaves no combination out of that count.
  claim (every _, combination in @combinations { combination.limit is not none })
    or (every _, combination in @combinations { combination.limit is none })

// Only one mistake is reported, and this is the only function that chooses between the kinds. Each
// check that it calls gives its first mistake, or else all of them.
pub fn parse(lines: [List<u8>]) -> Design {
  var draft = Draft {}, mistakes = List<Mistake>()
  {
    // Reading stops at a wrong statement. The names aren't matched then, since that statement may
    // have been meant to supply one.
    each_statement(lines, statement => draft.add(statement))

    // A name that's unknown may be a slip for one that then seems to be left out.
    mistakes = draft.unknown_names()
    if mistakes.is_empty() { mistakes = draft.unused_actions() + draft.missing_limits() }
    if draft.needless_limit() is some(mistake) { mistakes.push(mistake) }
  } catch mistake {
    mistakes.push(mistake)
  }

  // Undercuts and holes can't be judged without an outline, so a missing one comes after the above.
  outline = draft.outline.take()
    else fail earliest(mistakes) else Mistake { reason: "there's no outline" }

  // The earliest line is blamed. That may be an undercut's, or a hole's above the first mistake.
  draft.place_undercuts(outline) catch mistake { mistakes.push(mistake) }
  first = earliest(mistakes)
  if first is some(mistake) { draft.holes.retain(hole => hole.line < mistake.position()) }
  footing = build_footing(outline, draft.holes)
  if first is some(mistake) { fail mistake }

  combinations = draft.combine()
  Draft { loads, washouts, .. } = take draft
  full_support = footing.contact([]) else panic("a footing's holes leave something of it")

  // A washout that takes no ground comes last.
  washed = build_washouts(footing, full_support, washouts)
  Design { footing, full_support, loads, combinations, washouts: washed }
}

fn earliest(mistakes: [Mistake]) -> Mistake? { mistakes.min_by(mistake => mistake.position()) }

fn build_footing(take outline: Polygon, holes: [HoleDraft]) -> Footing {
  Footing(outline, holes.map(hole => hole.shape)) catch problem {
    fail match problem {
      :sticks_out(index) => mistake_on(holes[index].line, "the hole reaches outside the outline")
      :leave_nothing => Mistake { reason: "the holes leave nothing of the footing" }
    }
  }
}

// A washout that takes nothing is likely to have a mistyped number.
fn build_washouts(
  footing: Footing,
  full_support: Contact,
  drafts: Map<Text, WashoutDraft>,
) -> Map<Text, Washout> {
  claim if succeeds {
    every _, washout in result {
      footing.contact(washout.portions) == washout.ground and washout.leaves_less_than(full_support)
    }
  }

  var washouts = Map<Text, Washout>()
  for name, draft in drafts {
    washouts[name] = Washout.of(footing, full_support, draft.portions)
      else fail mistake_on(draft.line, "the washout {name} takes no ground from under the footing")
  }

  washouts
}
