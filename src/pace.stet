// What the clock says of how far a vehicle can have gone.
import ./fleet { TopSpeed }

// How far apart two pumps' clocks may be, in minutes.
pub type Slack = Int where 0 <= it <= 1440

pub data Pace { top_speed: TopSpeed, slack: Slack }
