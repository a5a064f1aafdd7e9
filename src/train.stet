// The coaster's trains: how many they seat, and how often they leave.
import ./visitor { Mood }

// A switchback adds ten steps, so one that's hooked behind a trainload of six holds the rest back
// by exactly one train. Keep that in mind when changing these or the size of the pen.
pub const seats = 6
pub const minutes_between_trains = 16

// The moods of the riders on a train, from the front.
pub type Train = List<Mood>
