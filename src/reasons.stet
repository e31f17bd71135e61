// Decides whether a reason for removal means that the bearing had failed.
import ./sheet

pub type Meaning = failure | healthy

// Only words that leave no doubt belong here. "Noise" or "inspection" could mean either.
const failure_words: List<Text> = [
  "failed", "failure", "broken", "seized", "spalling", "fatigue", "wear", "overheating",
  "falhou", "falha", "quebra", "travamento", "lascamento", "fadiga", "desgaste", "superaquecimento",
]

const healthy_words: List<Text> = [
  "healthy", "preventive", "scheduled", "overhaul",
  "bom estado", "preventiva", "programada", "revisão",
]

pub type Reasons { meanings: Map<Text, Meaning> }

// The shop gave this reason both meanings.
pub data Contradiction { reason: Text }

// The shop's own words are added to the usual ones, and overrule them.
pub fn Reasons.new(failures: [Text], healthy: [Text]) -> Reasons {
  for reason in failures {
    if healthy.any(other => sheet.key(other) == sheet.key(reason)) { fail Contradiction { reason } }
  }

  var reasons = Reasons { meanings: Map() }
  reasons.define(failure_words, :failure)
  reasons.define(healthy_words, :healthy)
  reasons.define(failures, :failure)
  reasons.define(healthy, :healthy)
  reasons
}

fn Reasons.define(edit self, words: [Text], meaning: Meaning) {
  for word in words { @meanings[sheet.key(word)] = meaning }
}

pub fn Reasons.meaning(self, reason: Str) -> Meaning? { @meanings.get(sheet.key(reason)) }

test "a reason is known whatever its case and accents, but only as a whole" {
  reasons = Reasons([], [])
  expect reasons.meaning("FALHA") == :failure
  expect reasons.meaning(each("Revisao", "bom  estado")) == :healthy
  expect reasons.meaning(each("", "noise", "sem falha", "not failed")) is none
}

test "the known reasons are the ones in README.md" {
  failed = "failed, failure, broken, seized, spalling, fatigue, wear, overheating, falhou, falha, "
    + "quebra, travamento, lascamento, fadiga, desgaste, superaquecimento"
  healthy = "healthy, preventive, scheduled, overhaul, bom estado, preventiva, programada, revisão"
  reasons = Reasons([], [])
  for word in failed.split(',') { expect reasons.meaning(word) == :failure }
  for word in healthy.split(',') { expect reasons.meaning(word) == :healthy }
  expect reasons.meanings.size == 24
}

test "the shop can add words and overrule the usual ones" {
  reasons = Reasons(["Ruído"], ["wear"])
  expect reasons.meaning("ruido") == :failure
  expect reasons.meaning("wear") == :healthy
  expect Reasons(["overhaul"], []).meaning("overhaul") == :failure
}

expect Reasons(["Noise"], ["noise"]) fails Contradiction { reason: "Noise" }
