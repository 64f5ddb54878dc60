// Every run that this device has kept, and which of them is on the screen.
import json { Json }
import ./run { Run }

pub data Flight is Json { key id: Int, run: Run, practice_seed: Int? = none }

pub fn Flight.is_practice(self) -> Bool { @practice_seed is not none }

pub fn Flight.title(self) -> Str {
  if @is_practice() { "Practice" } else { "Wind run" }
}

// The newest flight comes first.
pub data Logbook is Json { flights: List<Flight> = [], open_id: Int? = none, next_id: Int = 1 }

pub fn Logbook.open_flight(self) -> Flight? {
  @flights.first_where(flight => flight.id == @open_id)
}

pub fn Logbook.begin(edit self, run: Run, practice_seed: Int?) {
  @flights.insert(0, Flight { id: @next_id, run, practice_seed })
  @open_id = @next_id
  @next_id += 1
}

pub fn Logbook.change_run(edit self, id: Int, change: fn(edit Run)) {
  for edit flight in @flights {
    if flight.id == id { change(edit flight.run) }
  }
}

pub fn Logbook.remove(edit self, id: Int) {
  @flights.retain(flight => flight.id != id)
  if @open_id == id { @open_id = none }
}

pub fn Logbook.restore(edit self, flight: Flight) {
  @remove(flight.id)
  @flights.push(flight)
  @flights.sort_by(other => -other.id)
}
