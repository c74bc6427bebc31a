// The shoot list in words, for the screen and for a spreadsheet.
import csv
import ../parts/words
import ../rules/agenda { Step, agenda }
import ../rules/catalog { Catalog }
import ../rules/planner { Plan }
import ../rules/standing { standings }
import ../rules/text_file { csv_text }

pub fn instruction(step: Step, catalog: Catalog) -> Text {
  match step.activity {
    :setup => "Set up the studio"
    :move => "Carry in {catalog.range.sofa(step.job.shot.variant).title()}"
    :relight => "Set the lights: {step.job.lighting.label}"
    :rest => "Take a break"
    :shoot =>
      "Shoot: {catalog.camera(step.job.shot.camera)?.name else panic("a job is in a known view")}"
  }
}

pub fn shoot_list(plan: Plan, catalog: Catalog) -> Text {
  var sheet = csv.Writer.for_people(',')
  var headings: List<Text> = [
    "Start", "Minutes", "Step", "Sofa", "Listings repaired", "Visits repaired",
  ]
  by_slot = standings(plan, catalog)
  is_begun = by_slot.has(:taken)
  if is_begun { headings.push("Taken") }
  sheet.write_row(headings)
  for step in agenda(plan.day) {
    var row: List<Text> = [words.clock(step.start), "{step.minutes}", instruction(step, catalog)]
    if step.activity == :shoot {
      repairs = plan.credit.for_shot(step.slot)
      row.push(catalog.range.sofa(step.job.shot.variant).title())
      row.extend(["{repairs.size}", "{repairs.sum(it => it.visits)}"])
    } else {
      row.extend(["", "", ""])
    }

    is_taken = step.activity == :shoot and by_slot[step.slot] == :taken
    if is_begun {
      row.push(if is_taken { "Yes" } else { "" })
    }

    sheet.write_row(row)
  }

  csv_text(sheet)
}
