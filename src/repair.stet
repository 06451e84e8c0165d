// Turns a plan that splits cooperatives into a valid one that's much like it.
//
// Joining up scattered cooperatives is NP-hard, so this is a backtracking search. It drafts a plan,
// finds a flaw in it, and gives one contested village to one officer. If that leads nowhere, it
// denies that officer the village instead. So it only gives up when there is no valid plan.
import ./choices { Choices, Decision }
import ./district { District }
import ./draft { Draft }
import ./plan { first_fault, is_valid }

// `village` is where the search most often got stuck.
pub data NoValidPlan { village: Size }

type Step { decision: Decision, flaw: Size, checkpoint: Size }
type Outcome = found(List<Size>) | impossible | out_of_patience

pub fn repair(district: District, start: [Size]) -> List<Size> {
  claim if succeeds { is_valid(district, result) }

  var choices = Choices(district)
  if choices.orphan() is some(village) { fail NoValidPlan { village } }

  // A bad early decision would be retried with every mix of unrelated later ones. So the search
  // starts again, with more patience each time, from the flaws that have set it back the most.
  beginning = choices.checkpoint()
  var setbacks = List.filled(district.villages.size, 0), patience = 4
  loop {
    match search(district, start, edit choices, edit setbacks, patience) {
      :found(owners) => {
        if first_fault(district, owners) is not none { panic("a draft with no flaws is valid") }
        return owners
      }
      :impossible => fail NoValidPlan {
        village: setbacks.find_max_by(count => count) else panic("a district has a village"),
      }
      :out_of_patience => choices.restore(beginning)
    }

    patience += patience / 4
  }
}

// Searches until it has met more than `patience` dead ends.
fn search(
  district: District,
  start: [Size],
  edit choices: Choices,
  edit setbacks: [Int],
  patience: Int,
) -> Outcome {
  var steps = List<Step>(), dead_ends = 0
  loop {
    step = if choices.orphan() is none {
      draft = Draft(district, choices, start)
      flaw = draft.flaws(district)
          .max_by(village => (setbacks[village], draft.owners[village] is none))
        else return :found(draft.owners.filter_map(owner => owner))
      Step {
        decision: draft.remedy(district, choices, flaw),
        flaw,
        checkpoint: choices.checkpoint(),
      }
    } else {
      mistake = last_gift(edit steps, edit setbacks) else return :impossible
      dead_ends += 1
      if dead_ends > patience { return :out_of_patience }
      choices.restore(mistake.checkpoint)
      Step { ..mistake, decision: Decision { ..mistake.decision, is_given: false } }
    }

    choices.decide(district, step.decision)
    steps.push(step)
  }
}

// Removes steps as far back as the latest one that gave a village, whose denial is yet to be tried.
fn last_gift(edit steps: List<Step>, edit setbacks: [Int]) -> Step? {
  loop {
    step = try steps.pop()
    setbacks[step.flaw] += 1
    if step.decision.is_given { return step }
  }
}
