// Words a plan for the curator to read.
import ./sampling/plan {
  Cut, CuttingInstruction, GrantedSeries, HandoverOrder, Plan, Refusal, Step,
}
import ./sampling/reasons { Reason }

pub fn describe(plan: Plan) -> Text {
  var sections: List<Text> = [
    section("CUTTING INSTRUCTIONS", plan.cutting.flat_map(cutting_lines)),
    section("HANDOVER ORDERS", plan.handovers.flat_map(handover_lines)),
  ]
  if not plan.series.is_empty() {
    sections.push(section("SERIES", plan.series.flat_map(series_lines)))
  }

  sections.push(section("REFUSALS", plan.refusals.flat_map(refusal_lines)))
  sections.join("\n\n")
}

fn section(title: Str, lines: [Text]) -> Text {
  if lines.is_empty() { "{title}\nNone." } else { "{title}\n{lines.join("\n")}" }
}

fn cutting_lines(instruction: CuttingInstruction) -> List<Text> {
  CuttingInstruction { specimen, before_mg, after_mg, reserve_mg, cuts } = instruction
  var lines: List<Text> = [
    "{specimen}: {before_mg} mg before, {after_mg} mg after, {reserve_mg} mg reserved",
  ]
  for cut in cuts { lines.push("  - {describe_cut(cut)}") }
  lines
}

fn describe_cut(cut: Cut) -> Text {
  text = "cut {cut.mass_mg} mg as sample {cut.sample}, with {cut.waste_mg} mg of waste"
  if cut.margin_mg == cut.full_margin_mg { return text }
  "{text}, margin trimmed from {cut.full_margin_mg} mg to {cut.margin_mg} mg"
}

fn handover_lines(order: HandoverOrder) -> List<Text> {
  origin = match order.origin {
    :leftover => "left over"
    :new_cut => "newly cut"
  }

  var lines: List<Text> = ["Sample {order.sample}, {origin} from {order.specimen}"]
  for at, step in order.steps {
    lines.push("  {at + 1}. {describe_step(step, is_last: at == order.steps.size - 1)}")
  }

  lines
}

fn describe_step(step: Step, is_last: Bool) -> Text {
  var text = "{step.request} ({step.researcher}) receives {step.receives_mg} mg"
  if not step.applies.is_empty() { text += ", applies {step.applies.join(" and ")}," }
  if step.passes_on_mg == 0 { return "{text} and uses it up" }
  "{text} and {if is_last { "returns" } else { "passes on" }} {step.passes_on_mg} mg"
}

fn series_lines(series: GrantedSeries) -> List<Text> {
  GrantedSeries { request, researcher, count, specimens, reasons } = series
  share = "{specimens.size} of {count} specimens"
  with_reasons("{request} ({researcher}) gets {share}: {specimens.join(", ")}", reasons)
}

fn refusal_lines(refusal: Refusal) -> List<Text> {
  with_reasons("{refusal.request} ({refusal.researcher})", refusal.reasons)
}

fn with_reasons(heading: Str, reasons: [Reason]) -> List<Text> {
  var lines: List<Text> = [heading]
  for reason in reasons { lines.push("  - {reason}") }
  lines
}
