// Logs a run's events to standard error, as they happen.
import logging
import system
import ./history { Event }
import ./monitor { Node }
import ./relay { Message }
import ./report

// With `faults`, it logs each fault and each report. With `everything`, also the ordinary traffic.
pub type Detail = nothing | faults | everything

type Fields = List<(LogLine, LogLine)>

pub fn log(events: [Event], seed: u64?, detail: Detail) {
  if detail == :nothing { return }
  for event in events {
    (level, message, fields) = entry(event.action)
    if level == :debug and detail != :everything { continue }
    var context: Fields = [("tick", "{event.tick}")]
    if seed is some(number) { context.insert(0, ("seed", "{number}")) }
    logging.log(level, message, context + fields)
  }
}

fn entry(action: history.Action) -> (logging.Level, LogLine, Fields) {
  match action {
    :partitioned(partition) =>
      (:info, "partitioned", [("sides", "{report.describe_partition(partition)}")])
    :healed => (:info, "healed", [])
    :restarted(node) => (:info, "restarted", of_node(node))
    :killed(node) => (:info, "killed", of_node(node))
    :save_lost(node, key) => (:info, "save lost", of_node(node, [("key", "{key}")]))
    :sent(message, :dropped(reason)) | :dropped(message, reason) =>
      (:info, "dropped", of_message(message, [("reason", "{reason.name}")]))
    :sent(message, :delayed(ticks)) =>
      (:info, "delayed", of_message(message, [("ticks", "{ticks}")]))
    :sent(message, :reordered(ticks)) =>
      (:info, "reordered", of_message(message, [("ticks", "{ticks}")]))
    :sent(message, :duplicated(ticks)) =>
      (:info, "duplicated", of_message(message, [("ticks", "{ticks}")]))
    :led(node, term) => (:info, "leader", of_node(node, [("term", "{term}")]))
    :committed(node, index, entries) => (
      :info,
      "committed",
      of_node(node, [("index", "{index}"), ("entries", as_json("[{entries.join(",")}]"))]),
    )
    :installed(node, index) => (:info, "snapshot", of_node(node, [("index", "{index}")]))
    :sent(message, :on_time) => (:debug, "sent", of_message(message))
    :delivered(message) => (:debug, "delivered", of_message(message))
    :submitted(node, text) => (:debug, "submitted", of_node(node, [("entry", "{text}")]))
    :saved(node, key, value) =>
      (:debug, "saved", of_node(node, [("key", "{key}"), ("value", as_json(value))]))
  }
}

fn of_node(node: Node, more: Fields = []) -> Fields {
  fields: Fields = [("node", "n{node}")]
  fields + more
}

fn of_message(message: Message, more: Fields = []) -> Fields {
  route: Fields = [
    ("message", "{message.id}"),
    ("from", "n{message.from}"),
    ("to", "n{message.to}"),
  ]
  body: Fields = [("body", as_json(message.body))]
  route + more + body
}

// JSON is hard to read with its quotes escaped, so it's written as it is, in a line's last field.
// The log only allows that after a label.
fn as_json(text: Str) -> LogLine { system.unquoted_line("json:{text}") }
