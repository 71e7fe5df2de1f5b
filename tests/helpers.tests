// Most tests use records of eight bytes, each of which holds one number.

import snaptable { Draft, Header, Sink, SinkError, Summary, Writer }
import tasks

pub fn encode(numbers: [Int]) -> List<u8> {
  var bytes = List<u8>()
  for number in numbers { bytes.put_le64(u64(number)) }
  bytes
}

pub fn decode(bytes: [u8]) -> List<Int> { bytes.load_le64s(number => Int(number)) }

pub fn write(ids: [Int], numbers: [Int]) {
  var writer = Writer.new()
  writer.write(ids, encode(numbers))
}

pub fn read(ids: [Int]) -> List<Int> {
  var writer = Writer.new()
  decode(writer.read(ids))
}

pub fn read_all(records: Size) -> List<Int> { read(List.filled_by(records, id => id)) }

// Moves an amount from the first record to the second, and returns false if it has too little. It
// pays in first, so that a refusal has something to roll back.
pub fn transfer(edit draft: Draft, amount: u64) -> Bool {
  draft.record(1).store_le64(0, draft.record(1).load_le64(0) + amount)
  balance = draft.record(0).load_le64(0)
  if balance < amount {
    draft.roll_back()
    return false
  }

  draft.record(0).store_le64(0, balance - amount)
  true
}

pub fn is_stopped(work: concurrent fn()) -> Bool {
  tasks.isolated(work) catch tasks.StopReport(_) { return true }
  false
}

// A sink that keeps the latest snapshot's numbers, and fails the test if it's misused.
pub locked type Recorder {
  pub numbers: Map<Int, Int> = Map(),
  pub last_finished: Map<Int, Int> = Map(),
  pub is_open: Bool = false,
  pub is_full: Bool = false,
}

pub fn Recorder.set_full(edit self, is_full: Bool) { @is_full = is_full }

fn Recorder.check_room(self) {
  if @is_full { fail SinkError { reason: "no room" } }
}

pub Recorder is Sink {
  fn start(edit self, _header: Header) -> Sink.start {
    @check_room() catch e { return :refused(e.reason) }
    @numbers.clear()
    @is_open = true
    :done
  }

  fn put(edit self, ids: [Int], bytes: [u8]) fails SinkError {
    expect @is_open and ids.size > 0 and bytes.size == ids.size * 8
    @check_room()
    for index, number in decode(bytes) {
      expect not @numbers.has(ids[index])
      @numbers[ids[index]] = number
    }
  }

  fn finish(edit self, summary: Summary) -> Sink.finish {
    expect @is_open and summary.records == @numbers.size
    @check_room() catch e { return :refused(e.reason) }
    @last_finished = @numbers
    @is_open = false
    :done
  }
}

// Returns the numbers of a snapshot that has every record, in order.
pub fn in_order(numbers: Map<Int, Int>) -> List<Int> {
  List.filled_by(numbers.size, id => numbers.get(id) else panic("record {id} is missing"))
}
