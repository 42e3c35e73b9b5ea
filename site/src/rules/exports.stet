// The files that a design is exported as. They have run numbers only if it has several runs.
import ./design { Design }
import ./schedule
import ./signals { Signal }

pub data Export { name: Text, text: Text }

pub fn bids(design: Design) -> List<Export> {
  // There's a file for each run, with that run's times under that run's number.
  claim result.size == design.runs.size
  claim every i, run in design.runs { result[i].text == schedule.bids(design, run) }
  claim if design.runs.size > 1 {
    every i, file in result {
      file.name == "task-{task_label(design.title)}_run-0{i + 1}_events.tsv"
    }
  }

  List.filled_by(design.runs.size, i => Export {
    name: if design.runs.size == 1 {
      titled(design, "events.tsv")
    } else {
      "task-{task_label(design.title)}_{run_label(i)}_events.tsv"
    },
    text: schedule.bids(design, design.runs[i]),
  })
}

pub fn spreadsheet(design: Design) -> Export {
  Export { name: titled(design, "events.csv"), text: schedule.spreadsheet(design) }
}

// A run that lacks a signal still has a file for it, so that one analysis suits every run.
pub fn fsl(design: Design) -> List<Export> {
  claim every i in 0..design.runs.size {
    every signal in design.signals() {
      if fsl_of(design, i, signal) returns file { result.has(file) }
    }
  }

  List
    .filled_by(design.runs.size, i => design.signals().map(signal => fsl_of(design, i, signal)))
    .flat_map(files => copy files)
}

pub fn fsl_of(design: Design, position: Int, signal: Signal) -> Export {
  require 0 <= position < design.runs.size
  claim result.text == schedule.fsl(design.runs[position], design.scanner, signal)
  claim if design.runs.size > 1 {
    result.name == titled(design, "run-0{position + 1} {schedule.fsl_name(design, signal)}")
  }

  name = schedule.fsl_name(design, signal)
  Export {
    name: titled(design, if design.runs.size == 1 { name } else { "{run_label(position)} {name}" }),
    text: schedule.fsl(design.runs[position], design.scanner, signal),
  }
}

fn titled(design: Design, ending: Str) -> Text { "{design.title} {ending}".replace(" ", "_") }

fn run_label(position: Int) -> Text { "run-{(position + 1).zero_pad(2)}" }

// BIDS allows only ASCII letters and digits here.
fn task_label(title: Str) -> Text {
  var label = ""
  for char in title.chars {
    if char is 'a'..='z' | 'A'..='Z' | '0'..='9' { label.push_char(char) }
  }

  if label.is_empty() { "experiment" } else { label }
}
