// Notices when a line echoes its markers but answers nothing.

const max_skips = 3

pub type Silence {
  skips: Size = 0,           // the questions in a row that were closed with nothing said
  has_spoken: Bool = false,  // whether more than notices has come in the stretch that's open
  pub readonly is_silent: Bool = false,
}

pub fn Silence.new() -> Silence { Silence {} }

// Takes an echo, which has closed this many questions.
pub fn Silence.hear_echo(edit self, closed: Size) {
  if not @has_spoken { @skips += closed }
  if @skips >= max_skips { @is_silent = true }
  @has_spoken = false
}

// Takes something that may be a reply to an open question.
pub fn Silence.hear_answer(edit self) { self = Silence { has_spoken: true } }

// Takes a reply that fits no open question. That breaks a run of skips, but ends no silence.
pub fn Silence.hear_misfit(edit self, has_open_questions: Bool) {
  @skips = 0
  @has_spoken = has_open_questions
}
