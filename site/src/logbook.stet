// What the browser remembers between evenings.
import json { Json }
import storage
import ./rules/best_result
import ./rules/inspection { Report }
import ./rules/job { Drawing, Job, Standard }
import ./rules/shelf { Shelf, read_shelf, saved_text }

data Logbook {
  has_instructor: Bool = true,
  has_sound: Bool = false,
  shows_inches: Bool = false,
  best_misses: Map<Text, Int> = Map(),
}

Logbook is Json

fn Logbook.best_miss(self, job: Standard) -> Int? {
  best_result.trusted(@best_misses.get(job.name), job.tolerance)
}

fn Logbook.record(edit self, job: Standard, miss: Int) {
  @best_misses[job.name] = best_result.after_pass(@best_misses.get(job.name), miss, job.tolerance)
}

live saved = storage.slot("logbook", Logbook {})
live drawings = storage.slot("drawings", Shelf(), from_text: read_shelf, to_text: saved_text)

pub live shelf = @drawings.value
pub live has_instructor = @saved.value.has_instructor
pub live has_sound = @saved.value.has_sound
pub live shows_inches = @saved.value.shows_inches

pub fn set_instructor(is_on: Bool) { @saved.change(book => book.has_instructor = is_on) }

pub fn set_sound(is_on: Bool) { @saved.change(book => book.has_sound = is_on) }

pub fn set_inches(is_on: Bool) { @saved.change(book => book.shows_inches = is_on) }

pub fn add_drawing(drawing: Drawing) { @drawings.change(kept => kept.add(drawing)) }

pub fn edit_drawing(before: Drawing, after: Drawing) {
  @drawings.change(kept => kept.replace(before, after))
}

pub fn delete_drawing(drawing: Drawing) { @drawings.change(kept => kept.remove(drawing)) }

// The worst miss on the best accepted part, in microns.
pub fn best_miss(job: Job) -> Int? {
  standard = job.standard else return @shelf.best_miss(job)
  @saved.value.best_miss(standard)
}

pub fn record(report: Report) {
  if report.verdict() != :accepted { return }
  miss = report.worst()?.miss.length() else return
  job = report.job.standard else return @drawings.change(kept => kept.record(report.job, miss))
  @saved.change(book => book.record(job, miss))
}
