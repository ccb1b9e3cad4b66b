// The closing report.
import ./game { Game }
import ./neighbors { Person }

const minutes_until_dinner = 480
const forty_winks = 40

// Each turn takes a minute out of the nap. But however late the dog is, dinner can wait a little.
fn minutes_slept(turns: Size) -> Int {
  claim result > 0

  max(minutes_until_dinner - turns, forty_winks)
}

table blessing(person: Person) -> Str {
  :kamala   => "long life"
  :sarita   => "a glossy coat"
  :maya     => "dropped momos"
  :tara     => "victory over monkeys"
  :ram      => "right of way in traffic"
  :bina     => "being the best dog ever"
  :hajurama => "humility (unopened)"
}

// Each garland came with a blessing, which the dog keeps wherever the garland went.
pub fn closing_report(game: Game) -> Text {
  scene = game.now.scene
  var total = 0, blessings = ""
  for i, neighbor in scene.neighbors {
    given = game.place.start.neighbors[i].basket - neighbor.basket
    if given == 0 { continue }
    total += given
    blessings += "\n  {given} from {neighbor.person.title}, for {blessing(neighbor.person)}"
  }

  """
    CLOSING REPORT
    Blessings received: {total}{blessings}
    Shy dogs honored: {scene.shy_dogs.size}, all thanks to you
    Garlands slept on: {scene.worn}
    Garlands left out for the public: {scene.ground.size}
    Minutes on duty: {game.now.turns} (the cat claims it can be done in {game.place.route.size})
    Minutes slept: {minutes_slept(game.now.turns)}
    Finding: sufficiently blessed.
    """
}
