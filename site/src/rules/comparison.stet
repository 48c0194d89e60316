// What a student's measuring, and their choice of grains, did to the fabric.
import ./fabric { Fabric, Weighting }
import ./reading { Reading }
import ./slice { Grain, Slice }
import ./tensor { Tensor, Weighted }

pub data Comparison {
  recorded: Fabric,
  // The true axes of the grains that were measured.
  chosen: Fabric,
  whole: Fabric,
  // How far each moved the tensor, in hundredths.
  by_measuring: Int,
  by_choice: Int,
}

pub type Remedy = more_care | more_grains

// It's none if too few grains have been measured.
pub fn compare(slice: Slice, readings: [Reading], weighting: Weighting) -> Comparison? {
  recorded = try fabric.of_readings(slice, readings, weighting)
  grains = slice.grains.filter(grain => readings.any(taken => taken.grain == grain.number))
  chosen = true_axes(grains, weighting)
  whole = true_axes(slice.grains, weighting)
  Comparison {
    recorded,
    chosen: fabric.of_axes(chosen),
    whole: fabric.of_axes(whole),
    by_measuring: movement(fabric.recorded_axes(slice, readings, weighting), chosen),
    by_choice: movement(chosen, whole),
  }
}

fn true_axes(grains: [Grain], weighting: Weighting) -> List<Weighted> {
  grains.map(grain => weighting.weigh(grain.axis, grain.area))
}

// An exact half goes up. The first rounding stops a float's last digits from deciding that.
fn movement(from: [Weighted], to: [Weighted]) -> Int {
  (100.0 * Tensor(from).distance_to(Tensor(to))).round_to(9).round().to_int()
    else panic("the distance isn't a number")
}

pub fn Comparison.remedy(self) -> Remedy? {
  if @by_measuring == @by_choice { return none }
  if @by_measuring > @by_choice { :more_care } else { :more_grains }
}
