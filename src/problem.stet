// Why a call was refused. A position counts from 0.
pub type Problem =
  | no_dimensions
  | partial_point
  | wrong_dimensions(Mismatch)
  | wrong_weight_count(Mismatch)
  | bad_point(Int)
  | bad_weight(Int)
  | no_clusters
  | no_room
  | bad_position(Int)
  | too_many_named(Int)
  | nothing_to_merge
  | too_much_data
  | no_centers
  | bad_center(Int)
  | wrong_data(Mismatch)
  | wrong_point(Int)
  | bad_cost
  | negative_rounds
  | no_tries
  | no_points
  | overflow
  | underflow

pub data Mismatch { expected: Int, found: Int }

pub Problem is Shown {
  fn text(self) -> Text {
    match self {
      :no_dimensions => "points need at least one dimension"
      :partial_point => "the coordinates end partway through a point"
      :wrong_dimensions(count) => "expected {count.expected} dimensions, but found {count.found}"
      :wrong_weight_count(count) => "expected {count.expected} weights, but found {count.found}"
      :bad_point(at) => "point {at} has a coordinate that isn't finite"
      :bad_weight(at) => "the weight of point {at} isn't positive and finite"
      :no_clusters => "the cluster count has to be at least 1"
      :no_room => "the size limit has to be at least 1"
      :bad_position(at) => "position {at} is named, but the data has no point there"
      :too_many_named(count) =>
        "the named points need {count} of the size limit's places, and leave none for others"
      :nothing_to_merge => "a merge needs at least one stand-in"
      :too_much_data => "a merge can stand for at most 2^56 points"
      :no_centers => "a cost needs at least one center"
      :bad_center(at) => "center {at} has a coordinate that isn't finite"
      :wrong_data(count) =>
        "the stand-in is for {count.expected} points, but the data has {count.found}"
      :wrong_point(at) => "point {at} of the data isn't the one that the stand-in kept"
      :bad_cost => "a comparison has a cost that's negative or isn't finite"
      :negative_rounds => "the number of rounds can't be negative"
      :no_tries => "the number of tries has to be at least 1"
      :no_points => "there are no points to find centers in"
      :overflow => "a cost or a weight is too large for a 64-bit float"
      :underflow => "a cost or a squared distance is too small for a 64-bit float"
    }
  }
}
