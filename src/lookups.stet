// What the server asks the sources, and what they answer.
import ./schema { Field, Kind, Source }
import ./stats { Stats }

// The store is the only object of its kind, so it needs no id.
pub const store_id = ""

// A request for all that one source has about one object.
pub data Lookup { source: Source, kind: Kind, id: Text }

pub type Datum = text(Text) | number(Int) | bool(Bool) | link(Text) | links(List<Text>)

// A field that isn't in the record is null.
pub type Record = Map<Field, Datum>

pub type Outcome = found(Frozen<Record>) | not_found | failed

// The lookups that go to one source in one call. They're shared by the query and the task that
// makes the call, since a copy of a search's ids for each would outgrow the budget.
pub data Batch { source: Source, lookups: Frozen<List<Lookup>> }

// Whether a batch has some lookups, each for its own source, and none twice.
pub spec fn Batch.is_sound(self) -> Bool {
  @lookups.size > 0
    and @lookups.all_distinct(lookup => lookup)
    and every lookup in @lookups { lookup.source == @source }
}

// The result of a call, with an outcome for each of its lookups.
pub data Fetched { source: Source, outcomes: List<Outcome> }

pub port Sources {
  // Returns an outcome for each lookup, in order.
  fetch(batch: Batch) within 5s -> answered(List<Outcome>) | down
}

// Returns an outcome for each lookup. If the source doesn't answer the call, they have all failed.
pub fn fetch(batch: Batch) -> List<Outcome> {
  claim result.size == batch.lookups.size
  claim last Sources.fetch(sent) returned reply and sent == batch and match reply {
    :answered(outcomes) if outcomes.size == batch.lookups.size => identical(result, outcomes)
    else => every outcome in result { outcome is :failed }
  }

  Stats.count_call(batch.source, batch.lookups.size)
  match Sources.fetch(batch) {
    :answered(outcomes) if outcomes.size == batch.lookups.size => outcomes
    :answered(_) | :down | :timed_out | :canceled | :malformed | :cut_short(_) =>
      List.filled(batch.lookups.size, Outcome.failed)
  }
}
