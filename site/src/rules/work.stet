// Her work on one job, and the text that it's saved as.
import json { Json }
import ./job { Job, machine_for }
import ./machine { Refusal, Step }
import ./session { Answer, History, Session }

// The seed is kept so that a mystery can be made again.
pub type Work { pub readonly job: Job, seed: u64, pub readonly session: Session }
  claim @session.as_found == machine_for(@job, seed: @seed)

pub fn Work.new(job: Job, seed: u64) -> Work {
  Work { job, seed, session: Session(machine_for(job, seed: seed)) }
}

pub fn Work.adjust(edit self, step: Step) -> Refusal? { @session.adjust(step) }

pub fn Work.sew(edit self) -> Bool { @session.sew() }

pub fn Work.pull(edit self, index: Int) -> Bool { @session.pull(index) }

pub fn Work.give_answer(edit self, index: Int, answer: Answer) {
  @session.give_answer(index, answer)
}

data SavedWork { seed: u64, history: History }
SavedWork is Json { is_saved = true }

pub fn Work.saved_text(self) -> Text {
  json.encode(SavedWork { seed: @seed, history: @session.history() })
}

// Returns none if the text can't be read, or tells of something that the rules don't allow.
pub fn Work.from_saved_text(job: Job, text: Str) -> Work? {
  claim if result is some(work) { work.job == job }

  saved = try json.try_decode<SavedWork>(text)
  Work {
    job,
    seed: saved.seed,
    session: try saved.history.replay(machine_for(job, seed: saved.seed)),
  }
}

pub proof fn saved_work_comes_back_exactly(work: Work) {
  claim Work.from_saved_text(work.job, work.saved_text()) == work
}
