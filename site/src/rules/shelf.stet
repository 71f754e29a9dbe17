// The drawings that a browser keeps, each with its best result.
import json { Json }
import ./best_result
import ./job { Drawing, Job }

// `best_miss` is the best result as it was saved, which may be damaged.
pub data Entry { drawing: Drawing, best_miss: Int? = none }
pub Entry is Json { is_saved = true }

pub type Shelf { pub readonly entries: List<Entry> = [] }
  // The same drawing is never listed twice.
  // allow(slow-guard): a class has a handful of drawings.
  claim every later in 0..@entries.size {
    every earlier in 0..later { @entries[earlier].drawing != @entries[later].drawing }
  }

pub Shelf is Json

pub fn Shelf.new() -> Shelf { Shelf {} }

fn Shelf.find(self, job: Job) -> Int? { @entries.find_where(entry => entry.drawing == job) }

pub fn Shelf.has(self, job: Job) -> Bool { @find(job) is not none }

pub fn Shelf.best_miss(self, job: Job) -> Int? {
  best_result.trusted(@entries[try @find(job)].best_miss, job.tolerance)
}

pub fn Shelf.add(edit self, drawing: Drawing) {
  claim @entries
    == if (old self).has(drawing) { old @entries } else { old @entries + [Entry { drawing }] }

  if not @has(drawing) { @entries.push(Entry { drawing }) }
}

pub fn Shelf.remove(edit self, drawing: Drawing) {
  claim @entries == (old @entries).filter(entry => entry.drawing != drawing)

  @entries.retain(entry => entry.drawing != drawing)
}

// An edit keeps a drawing's place in the list, unless it's now the same as another that's there.
pub fn Shelf.replace(edit self, before: Drawing, after: Drawing) {
  claim @has(after)
  claim if after != before { not @has(before) }

  // The edited drawing has no result, unless it was already listed. No other drawing is touched.
  claim if not (old self).has(after) { @best_miss(after) is none }
  claim every entry in old @entries {
    if entry.drawing != before or after == before { @entries.has(entry) }
  }

  claim every entry in @entries { entry.drawing == after or (old @entries).has(entry) }

  if not @has(after) and @find(before) is some(index) {
    @entries[index] = Entry { drawing: after }
    return
  }

  if after != before { @remove(before) }
  @add(after)
}

// A part counts only for the very drawing that it was started from, and only while that's listed.
pub fn Shelf.record(edit self, job: Job, miss: Int) {
  claim @entries.size == old @entries.size
  claim every index, entry in old @entries {
    @entries[index].drawing == entry.drawing and (entry.drawing == job or @entries[index] == entry)
  }

  claim if @has(job) and 0 <= miss <= job.tolerance {
    @best_miss(job) == min(miss, (old self).best_miss(job) else miss)
  }

  index = @find(job) else return
  @entries[index].best_miss = best_result.after_pass(@entries[index].best_miss, miss, job.tolerance)
}

// Each drawing is saved on a line of its own, so that damage to one spares the rest.
pub fn saved_text(shelf: Shelf) -> Text {
  shelf.entries.map(entry => json.encode(entry)).join("\n")
}

pub fn read_shelf(saved: Str) -> Shelf? {
  var shelf = Shelf()
  for line in saved.lines() {
    entry = json.try_decode<Entry>(line) else continue
    if not shelf.has(entry.drawing) { shelf.entries.push(entry) }
  }

  shelf
}
