// Studies for the other modules' tests.
import ./studies { Amount, Sampling, Setting, Study }

pub const example_json: [u8] = embed "../examples/study.json"

pub fn example() -> Study {
  studies.parse(example_json) catch _ { panic("the example is valid") }
}

// Returns a timetable whose bands accept anything.
pub fn open_bands(minutes: [Amount]) -> List<Sampling> {
  minutes.map(minute => Sampling { minute, low: 0, reference: 50, high: 100 })
}

// One size of grain, with round numbers: diffusion * solubility / density is 10 square micrometers
// a minute, and the vessel can hold 1,000 mg.
pub fn one_size(diameter_um: Amount, dose_mg: Amount, minutes: [Amount]) -> Study {
  Study {
    dose_mg,
    solubility_mg_per_ml: 1.0,
    density_g_per_ml: 1.2,
    diffusion_cm2_per_s: 2e-6,
    vessel_ml: 1000.0,
    sample_ml: 0.0,
    settings: [Setting { name: "only", diameters_um: [diameter_um], mass_percent: [100.0] }],
    timetable: open_bands(minutes),
  }
}
