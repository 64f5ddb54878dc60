// Earlier versions kept the keypad's state in three slots. Nothing writes those now, but a tab that
// was open when the page was updated may still have them.
import json { Json }
import storage
import ../rules/draft { Draft, Field }
import ../rules/filing { Entry, Pad, Pin }
import ../rules/run { Sighting }

// It has no `called_at_start` if she picked its moment.
data EarlierDraft is Json {
  bearing: Text = "",
  elevation: Text = "",
  field: Field = :bearing,
  called_at_start: Int? = none,
  held: Sighting? = none,
}

data Pick is Json { number: Int, is_own: Bool = false, if_kept: Sighting? = none }
data Answers is Json { called: Map<Int, Int> = Map() }

// A draft's key is its run's id and its sighting's number, as in "1/2". The others go by the id.
live drafts = storage.slot("drafts", Map<Text, EarlierDraft>(), area: :session)
live picks = storage.slot("picks", Map<Int, Pick>(), area: :session)
live answers = storage.slot("answers", Answers {}, area: :session)

pub live all = as_pads(@drafts.value, @picks.value, @answers.value)

fn as_pads(
  drafts: Map<Text, EarlierDraft>,
  picks: Map<Int, Pick>,
  answers: Answers,
) -> Map<Int, Pad> {
  var pads = Map<Int, Pad>()
  for key, earlier in drafts {
    (before, after) = key.cut('/')
    (some(id), some(number)) = (before.to_int(), after?.to_int()) else continue
    pads.get_or_insert(id, Pad {}).entries[number] = earlier.as_entry()
  }

  for id, pick in picks {
    edit pad = pads.get_or_insert(id, Pad {})
    pad.pin = Pin { number: pick.number, if_kept: pick.if_kept }
    if pick.is_own {
      pad.entries.get_or_insert(pick.number, Entry {}).start = :picked
    }
  }

  for id, called in answers.called { pads.get_or_insert(id, Pad {}).called_at_answer = called }
  pads
}

fn EarlierDraft.as_entry(self) -> Entry {
  Entry {
    draft: Draft { bearing: @bearing, elevation: @elevation, field: @field },
    start: if @called_at_start is some(called) { :after_call(called) } else { :picked_earlier },
    unfiled: @held,
  }
}
