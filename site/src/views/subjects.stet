// Stand-ins for the pictures of a real experiment.
import icons { Drawing }
import ../rules/design { Subject }

// Each variation gives another picture of the same subject, until they run out.
pub fn drawing(subject: Subject, variation: Int) -> Drawing {
  choices = match subject {
    :faces => [icons.annoyed, icons.laugh, icons.meh, icons.smile, icons.frown]
    :houses => [icons.house, icons.church, icons.hotel, icons.castle, icons.school]
    :tools => [icons.hammer, icons.wrench, icons.scissors, icons.axe, icons.drill]
    :animals => [icons.cat, icons.bird, icons.rabbit, icons.fish, icons.turtle]
    :food => [icons.apple, icons.pizza, icons.carrot, icons.cherry, icons.croissant]
    :vehicles => [icons.car, icons.bike, icons.bus, icons.plane, icons.sailboat]
    :shapes => [icons.shapes, icons.triangle, icons.hexagon, icons.square, icons.pentagon]
    :money => [icons.coins, icons.banknote, icons.piggy_bank, icons.wallet, icons.gem]
  }

  choices[variation % choices.size]
}
