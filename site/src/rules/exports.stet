// Which files a design is exported as, and what they're called. They have run numbers only if it
// has several runs. schedule.stet writes their text.
import unicode
import ./design { Design }
import ./schedule
import ./signals { Signal }

pub data Export { name: Text, text: Text }

pub fn bids_files(design: Design) -> List<Export> {
  // There's a file for each run, with that run's times under that run's number.
  claim result.size == design.runs.size
  claim every i, run in design.runs { result[i].text == schedule.bids_text(design, run) }
  claim if design.runs.size > 1 {
    every i, file in result {
      file.name == "task-{task_label(design.title)}_run-0{i + 1}_events.tsv"
    }
  }

  List.filled_by(design.runs.size, i => Export {
    name: if design.runs.size == 1 {
      titled(design, "events.tsv")
    } else {
      "task-{task_label(design.title)}_{run_label(i)}_events.tsv"
    },
    text: schedule.bids_text(design, design.runs[i]),
  })
}

pub fn csv_file(design: Design) -> Export {
  Export { name: titled(design, "events.csv"), text: schedule.csv_text(design) }
}

// A run that lacks a signal still has a file for it, so that one analysis suits every run.
pub fn fsl_files(design: Design) -> List<Export> {
  claim every i in 0..design.runs.size {
    every signal in design.signals() {
      if fsl_file(design, i, signal) returns file { result.has(file) }
    }
  }

  List
    .filled_by(design.runs.size, i => design.signals().map(signal => fsl_file(design, i, signal)))
    .flat_map(files => copy files)
}

pub fn fsl_file(design: Design, position: Int, signal: Signal) -> Export {
  require 0 <= position < design.runs.size
  claim result.text == schedule.fsl_text(design.runs[position], design.scanner, signal)
  claim if design.runs.size > 1 {
    result.name == titled(design, "run-0{position + 1} {fsl_name(design, signal)}")
  }

  name = fsl_name(design, signal)
  Export {
    name: titled(design, if design.runs.size == 1 { name } else { "{run_label(position)} {name}" }),
    text: schedule.fsl_text(design.runs[position], design.scanner, signal),
  }
}

// Only its name says whose an FSL file is, so they're all numbered if two could be saved alike.
pub fn fsl_name(design: Design, signal: Signal) -> Text {
  (all, name) = (design.signals(), "{design.signal_name(signal)}.txt")
  if Set.of(all.map(it => file_key(design.signal_name(it)))).size == all.size { return name }
  position = all.find(signal) else panic("it's one of the design's signals")
  "{position + 1} {name}"
}

// The part of a file's name that every browser keeps, and every disk tells apart.
fn file_key(name: Str) -> Text {
  var key = ""
  for char in unicode.name_key(name).chars {
    if unicode.is_letter(char) or char is '0'..='9' | '+' | '-' { key.push_char(char) }
  }

  key
}

fn titled(design: Design, ending: Str) -> Text { "{design.title} {ending}".replace(" ", "_") }

fn run_label(position: Int) -> Text { "run-{(position + 1).zero_pad(2)}" }

// BIDS allows only ASCII letters and digits here.
fn task_label(title: Str) -> Text {
  var label = ""
  for char in title.chars {
    if char is 'a'..='z' | 'A'..='Z' | '0'..='9' { label.push_char(char) }
  }

  if label.is_empty() { "experiment" } else { label }
}
