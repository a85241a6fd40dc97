// Words the slow model's findings as a report and a log should give them. It shares no code with
// src/report.stet.
import ./events { Event, LineNumber, Time }
import ./model

pub data Expected { report: Text, log: List<Text>, exit_code: Int }

// What `replay t` should give. The log's entries are without their time of day.
pub fn replay(trace: [Event], from: Time?) -> Expected {
  from_time = from else 0
  var report = if from is none { "trace t\n" } else { "trace t\n  from {from_time}\n" }
  var log = List<Text>()
  for at, event in trace {
    if event.time < from_time { continue }
    if event.action is :edge and model.fate(trace, at) is :lost(masked, pending) {
      report += "  lost edge on line {event.line} at {event.time}: "
      report += "masked since {masked}, latch full since {pending}\n"
      fields = [
        `"level":"warn","msg":"edge lost","trace":"t"`,
        "\"line\":\"{event.line}\",\"at\":\"{event.time}\"",
        "\"masked_since\":\"{masked}\",\"pending_since\":\"{pending}\"",
      ]
      log.push(fields.join(",") + "}")
    }
  }

  exit_code = if log.is_empty() { 0 } else { 1 }
  Expected { report: report + summary(trace, from_time), log, exit_code }
}

fn summary(trace: [Event], from: Time) -> Text {
  var text = "", all_fates = List<model.Fate>()
  for line in model.FewLines.all {
    events = trace.filter(event => event.line == line.number)
    actions = events.filter(event => event.time >= from).map(event => event.action)
    if actions.is_empty() { continue }
    fates = model.fates(trace, line.number, from)
    services = actions.count(action => action is :service)
    is_masked = events.last_where(event => event.action is :mask | :unmask)?.action is some(:mask)
    text += "  line {line.number}: {counts(fates)}; services {services}, "
    text += if is_masked { "ends masked\n" } else { "ends unmasked\n" }
    all_fates.extend(fates)
  }

  text + "  total: {counts(all_fates)}\n"
}

fn counts(fates: [model.Fate]) -> Text {
  delivered = fates.count(fate => fate is :delivered)
  pending = fates.count(fate => fate is :pending)
  lost = fates.count(fate => fate is :lost(_, _))
  "edges {fates.size}, delivered {delivered}, pending {pending}, lost {lost}"
}

// The rows that `--worst` adds for a line.
pub fn details(trace: [Event], number: LineNumber, worst: u64, from: Time) -> Text {
  all = model.spans(trace, number, from)
  longest = model.longest(all.map(span => span.stretch)) else return ""
  ranked = model.ranked(all)
  var text = "    spans {all.size}, with losses {ranked.size}; "
  text += "longest {length(longest)}, from {longest.start}\n"
  if model.longest(model.waits(trace, number, from)) is some(wait) {
    text += "    latch depth needed {model.depth_needed(trace, number, from)}; "
    text += "longest wait {length(wait)}, from {wait.start}\n"
  }

  var unlisted = 0
  var unlisted_lost = model.fates(trace, number, from).count(fate => fate is :lost(_, _))
  for rank, span in ranked {
    if u64(rank) >= worst {
      unlisted += 1
      continue
    }

    end = if span.stretch.end is some(time) { "{time}" } else { "the end" }
    text += "    masked {span.stretch.start} to {end} ({length(span.stretch)}): "
    text += "edges {span.edges}, lost {span.losses.size}, "
    text += "first lost at {span.losses[0]}, last at {span.losses[span.losses.size - 1]}\n"
    unlisted_lost -= span.losses.size
  }

  if unlisted > 0 {
    text += "    not listed: spans {unlisted}, lost {unlisted_lost}\n"
  }

  text
}

fn length(stretch: model.Stretch) -> Text {
  if stretch.end is none { "at least {stretch.length}" } else { "{stretch.length}" }
}
