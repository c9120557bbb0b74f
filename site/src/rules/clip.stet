// A shot to show again: the one that set a challenge, or the one that was found to match it.
import ./game { Basket, Challenge }
import ./shot { Shot, Side }

pub data Clip { side: Side, shot: Shot, is_solution: Bool }

pub fn Clip.of_basket(basket: Basket) -> Clip {
  Clip { side: basket.setter, shot: basket.shot, is_solution: false }
}

pub fn Clip.of_solution(challenge: Challenge) -> Clip {
  Clip { side: challenge.basket.setter.other(), shot: challenge.solution, is_solution: true }
}
