// Parses a line into a request. README.md lists the commands.
import ./bundles { BundleSize, Job, Label }
import ./names { Name }
import ./offers { Answer }
import ./plans { Step, StepSize }
import ./rejection { Rejection }
import ./stations { Machines, Pieces, Queue, Report, SetupMinutes }

pub const no_style = "-"

pub type Request = query(Query) | command(Command)

pub type Query =
  | station(name: Name)
  | offers(station: Name)
  | bundle(ticket: Name)
  | handoffs(after: Int)
  | bottlenecks
  | plans

pub type Command =
  | add(ticket: Name, job: Job, pieces: BundleSize)
  | bring_back(offer: Int, operation: Name)
  | correct(ticket: Name, quoted: Label, label: Label)
  | report(revision: Int, report: Report)
  | cart(name: Name)
  | settle(offer: Int, answer: Answer)
  | plan(station: Name, number: Int, steps: List<Step>)

// Returns the token of an `AUTH token` line.
pub fn parse_sign_in(line: [u8]) -> Str? { (try line.utf8()).strip_prefix("AUTH ") }

pub fn parse(line: [u8]) -> Request {
  text = line.utf8() else fail Rejection.unknown
  words = text.words().list()
  match words[..] {
    ["ADD", ticket, style, operation, pieces] =>
      :command(:add(parse_name(ticket), parse_job(style, operation), parse_bundle_size(pieces)))
    ["RETURN", offer, operation] =>
      :command(:bring_back(parse_number(offer), parse_name(operation)))
    ["CORRECT", ticket, quoted, label] =>
      :command(:correct(parse_name(ticket), parse_label(quoted), parse_label(label)))
    ["REPORT", revision, capacity, style, ..] =>
      :command(:report(parse_number(revision), parse_report(capacity, style, words[4..])))
    ["CART", name] => :command(:cart(parse_name(name)))
    ["ACCEPT", offer] => :command(:settle(parse_number(offer), :accept))
    ["REFUSE", offer] => :command(:settle(parse_number(offer), :refuse))
    ["PLAN", station, number, ..] =>
      :command(:plan(parse_name(station), parse_number(number), parse_steps(words[3..])))
    ["STATION", name] => :query(:station(parse_name(name)))
    ["OFFERS", station] => :query(:offers(parse_name(station)))
    ["BUNDLE", ticket] => :query(:bundle(parse_name(ticket)))
    ["HANDOFFS", after] => :query(:handoffs(parse_number(after)))
    ["BOTTLENECKS"] => :query(:bottlenecks)
    ["PLANS"] => :query(:plans)
    [word, ..] if is_command(word) => fail Rejection.bad
    else => fail Rejection.unknown
  }
}

fn is_command(word: Str) -> Bool {
  word is "ADD" | "RETURN" | "REPORT" | "CART" | "ACCEPT" | "REFUSE" | "STATION" | "OFFERS"
    | "BUNDLE" | "HANDOFFS" | "BOTTLENECKS" | "PLAN" | "PLANS" | "CORRECT"
}

fn parse_name(word: Str) -> Name { Name.of(word) else fail Rejection.bad }

fn parse_number(word: Str) -> Int { word.parse_digits(10) else fail Rejection.bad }

fn parse_job(style: Str, operation: Str) -> Job {
  Job { style: parse_name(style), operation: parse_name(operation) }
}

fn parse_bundle_size(word: Str) -> BundleSize {
  BundleSize.of(parse_number(word)) else fail Rejection.bad
}

fn parse_label(word: Str) -> Label {
  [style, operation, pieces] = word.split(':').list()[..] else fail Rejection.bad
  Label { job: parse_job(style, operation), pieces: parse_bundle_size(pieces) }
}

fn parse_pieces(word: Str) -> Pieces { Pieces.of(parse_number(word)) else fail Rejection.bad }

fn parse_report(capacity: Str, style: Str, queue_words: [Str]) -> Report {
  if queue_words.size > stations.max_queues { fail Rejection.limit }
  var queues = Map<Job, Queue>()
  for word in queue_words {
    (job, queue) = parse_queue(word)
    if queues.has(job) { fail Rejection.bad }
    queues[job] = queue
  }

  Report {
    capacity: parse_pieces(capacity),
    style: if style == no_style { none } else { parse_name(style) },
    queues,
  }
}

fn parse_queue(word: Str) -> (Job, Queue) {
  [style, operation, pieces, machines, setup] = word.split(':').list()[..] else fail Rejection.bad
  queue = Queue {
    pieces: parse_pieces(pieces),
    machines: Machines.of(parse_number(machines)) else fail Rejection.bad,
    setup_minutes: SetupMinutes.of(parse_number(setup)) else fail Rejection.bad,
  }

  (parse_job(style, operation), queue)
}

// A bad step is reported even if there are too many.
fn parse_steps(words: [Str]) -> List<Step> {
  steps = words.map(parse_step)
  if steps.size > plans.max_steps { fail Rejection.limit }
  steps
}

fn parse_step(word: Str) -> Step {
  [style, pieces] = word.split(':').list()[..] else fail Rejection.bad
  Step {
    style: parse_name(style),
    pieces: StepSize.of(parse_number(pieces)) else fail Rejection.bad,
  }
}
