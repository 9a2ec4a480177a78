// The ways in which a call can be refused, and their messages.
import ./selection { Controller }
import ./tuning { Setting }

pub type SetupError =
  | bad_setting(Setting)
  | bad_gains(Controller)
  | opposes_fallback(Size)
  | bad_start

pub type ReadingError = not_finite | too_large | out_of_range
pub data NoSuchCandidate { index: Int }
pub data NoSuchBand { band: Int }

SetupError is Shown {
  fn text(self) -> Text {
    match self {
      :bad_setting(setting) => "{setting.name} has to be {setting.requirement}"
      :bad_gains(controller) => "{controller} needs finite gains of one sign, with integral action"
      :opposes_fallback(index) => "candidate {index} acts in the opposite direction to the fallback"
      :bad_start =>
        "the starting sample isn't finite, is too large, is outside sensor_range, or needs a load"
    }
  }
}

ReadingError is Shown {
  fn text(self) -> Text {
    match self {
      :not_finite => "a reading isn't finite"
      :too_large => "a reading is so large that the arithmetic would overflow"
      :out_of_range => "the measurement is outside sensor_range"
    }
  }
}

NoSuchCandidate is Shown {
  fn text(self) -> Text { "there's no candidate {@index}" }
}

NoSuchBand is Shown {
  fn text(self) -> Text { "there's no band {@band}" }
}
