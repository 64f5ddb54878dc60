// The screen that she works from while the balloon is up.
import ../rules/logbook { Flight }
import ../rules/wording { clock }
import ../state/pad
import ./countdown { Countdown }
import ./ground_track { GroundTrack }
import ./keypad { Keypad }
import ./prompt { Prompt }
import ./question { Question, WhichMoment }
import ./schedule { Schedule }
import ./wind_profile { WindProfile }

pub view Tracking(flight: Flight) {
  <div class="tracking">
    <div class="console">
      <Countdown run={flight.run}/>
      <div class="message" role="status">
        if pad.moment_question is some(asked) {
          <WhichMoment run={flight.run} asked={asked}/>
        } else if pad.doubt_question is some(doubt) {
          <Question run={flight.run} doubt={doubt}/>
        } else {
          <Prompt flight={flight}/>
        }
      </div>
      <Schedule run={flight.run}/>
      <Keypad time={clock(flight.run.plan.seconds_at(pad.number))}/>
    </div>
    <GroundTrack run={flight.run}/>
    <WindProfile run={flight.run}/>
  </div>
}
