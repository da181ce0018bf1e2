// The terms of the claims on a conflict's verdict.
part of typos

spec fn Conflict.fits_without_reading(self, history: History, typo: Int) -> Bool {
  opening: Anchor? = if typo == @opening.at { @runner_up } else { @opening }
  closing: Size? = if typo == @closing { @beyond } else { @closing }
  has_room_from(history, opening, @last + 1, closing, @refused.units)
}

// The verdict refuses the fuel, or else blames one or both of the run's readings, and the run fits
// without each one that it blames.
pub spec fn Conflict.is_answered_by(self, history: History, verdict: Verdict) -> Bool {
  verdict.refuses() == not (verdict.blames(@opening.at) or verdict.blames(@closing))
    and (if verdict.blames(@opening.at) { @fits_without_reading(history, @opening.at) })
    and (if verdict.blames(@closing) { @fits_without_reading(history, @closing) })
    and every at: Size {
      if verdict.blames(at) { at == @opening.at or at == @closing }
    }
}
