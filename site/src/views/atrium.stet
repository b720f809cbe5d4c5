// The picture of the hall.
import ../game
import ../rules/challenges { Challenge }
import ../workbench
import ./air { Fixture, Stream }
import ./backdrop { Backdrop, Shell }
import ./flight_path { FlightPaths }
import ./furniture { Banner, Bookcase, Thrower }
import ./paper_plane { PaperPlane }

pub view Atrium() {
  <svg
    class="atrium {game.challenge.light}"
    viewBox="-12 -12 1424 756"
    role="img"
    aria-label="The atrium"
  >
    <Backdrop/>
    <Setting challenge={game.challenge}/>
    <Shell/>
    <FlightPaths/>
    if game.can_launch {
      <PaperPlane
        shape={workbench.shape}
        position={game.challenge.hall().hand}
        pitch={game.throw.velocity().angle()}
      />
    }
  </svg>
}

view Setting(challenge: Challenge) {
  hall = challenge.hall()

  for index, vent in hall.vents key index {
    <Fixture vent={vent}/>
    <Stream vent={vent} index={index}/>
  }
  for index, shelf in hall.shelves key index { <Bookcase shelf={shelf} is_target={index == 0}/> }
  for index, block in hall.banners key index { <Banner block={block}/> }
  <Thrower hand={hall.hand}/>
}
