// The file that --clients names, which says what each client asks for, and when.
import time
import ./faults { read_ordinal }
import ./request { Action, Operation }
import ./roster { SiteCount, SiteId }

// One request, which its client sends no earlier than `at`.
pub data Line { at: Duration, home: SiteId, operation: Frozen<Operation> }

pub table Problem | message: LogLine {
  bad_shape       | "expected TIME NAME HOME ACTION APPOINTMENT"
  bad_time        | "TIME has to be a length of time, such as 0s, 250ms or 1.5s"
  bad_name        | "NAME can only have a to z, digits and hyphens"
  bad_home        | "HOME has to be the number of a site that exists"
  bad_action      | "ACTION has to be book, cancel, who or hold"
  bad_appointment | "APPOINTMENT can only have a to z, digits and hyphens"
  second_home     | "HOME has to be the same on all of a client's lines"
}

// `number` counts all of the file's lines, from 1.
pub data BadLine { number: Size, problem: Problem }

// Returns the requests in file order, or fails at the first bad line.
pub fn parse(text: Str, site_count: SiteCount) -> List<Line> {
  var lines = List<Line>(), homes = Map<Text, SiteId>()
  for index, written in text.trim_prefix("\u{feff}").lines() {
    if written.is_blank() or written.trim_start().starts_with("#") { continue }
    number = index + 1
    line = parse_line(written, site_count) catch problem { fail BadLine { number, problem } }
    if homes.get_or_insert(line.operation.client, line.home) != line.home {
      fail BadLine { number, problem: :second_home }
    }

    lines.push(line)
  }

  lines
}

fn parse_line(written: Str, site_count: SiteCount) -> Line {
  [when, client, site, verb, appointment] = written.words().list() else fail Problem.bad_shape
  at = time.parse_duration(when) else fail Problem.bad_time
  if at < 0s { fail Problem.bad_time }
  if not is_name(client) { fail Problem.bad_name }
  home = read_ordinal(site) else fail Problem.bad_home
  if home >= site_count { fail Problem.bad_home }
  action = Action.from_name(verb) else fail Problem.bad_action
  if not is_name(appointment) { fail Problem.bad_appointment }
  Line { at, home, operation: Frozen.of(Operation { client, action, appointment }) }
}

fn is_name(word: Str) -> Bool { word.bytes.all(byte => byte is 'a'..='z' | '0'..='9' | '-') }
