// Reads lists and fields from a JSON reply, in forms that are easy to compare.
import server/scenarios { Reply }

// One field of each item in a list of the reply.
pub fn column(reply: Reply, list: Str, field: Str) -> List<Text> {
  List.filled_by(reply.int_at("{list}.size"), i => reply.text_at("{list}.{i}.{field}"))
}

// Some fields of a reply, on one line.
pub fn fields_of(reply: Reply, prefix: Str, names: [Str]) -> Text {
  names.map(name => reply.json_at("{prefix}{name}").replace(`"`, "")).join(", ")
}

// Some fields of each item in a list of the reply, with a line for each that starts with the label.
pub fn entries(reply: Reply, list: Str, label: Str, names: [Str]) -> List<Text> {
  List.filled_by(
    reply.int_at("{list}.size"),
    i => "{label}: {fields_of(reply, "{list}.{i}.", names)}",
  )
}
