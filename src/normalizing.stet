// Writes the normalized line, which `shorthand.parse` reads as the same layout.
import ./amounts { show }
import ./counts { max_parts }
import ./layout { Hose, Line }

pub fn normalized(lines: [Line]) -> Text {
  // With a count, a larger layout would be refused when it's read back.
  normalized_lines(lines, uses_counts: layout.count_parts(lines) <= max_parts)
}

fn normalized_lines(lines: [Line], uses_counts: Bool) -> Text {
  normalized_list(lines.map(line => normalized_line(line, uses_counts)), uses_counts)
}

// Like lines or legs share a count only if they're next to each other, since their order gives them
// their numbers, and settles a tie between legs.
fn normalized_list(items: [Text], uses_counts: Bool) -> Text {
  if not uses_counts { return items.join(", ") }
  runs = items.chunks_by(item => item)
  runs.map(run => if run.size == 1 { run[0] } else { "{run.size} of {run[0]}" }).join(", ")
}

fn normalized_line(line: Line, uses_counts: Bool) -> Text {
  var words = line.steps.map(step => match step {
    :hose(hose) => normalized_hose(hose)
    :up(height) => "up {show(height)}"
    :down(height) => "down {show(height)}"
    :appliance(appliance) => appliance.name
  })

  if line.legs is some(legs) {
    runs = legs.runs.map(leg => leg.map(normalized_hose).join(" "))
    words.insert(0, "[{normalized_list(runs, uses_counts)}] {legs.appliance.name}")
  }

  words.push(match line.end {
    :nozzle(nozzle) => nozzle.name
    :splitter(splitter, lines) => "{splitter.name}({normalized_lines(lines, uses_counts)})"
  })

  words.join(" ")
}

fn normalized_hose(hose: Hose) -> Text { "{show(hose.length)}x{show(hose.size.diameter)}" }
