// What the chemists supply. Every range is checked here, as the file is read.
import json { Json }
import ./blends { Blend, Share }
import ./columns { Columns }
import ./costs { Prices }
import ./limits { Limits, Range }

// A physical quantity, in the unit that its field names. The range is far wider than any lab's, and
// keeps every ratio that the simulation forms inside the range of its floats.
pub type Amount = F64 where 1e-9 <= it <= 1e9, "must be from 1e-9 to 1e9"

// It's 0 for a probe that measures in the vessel.
pub type SampleVolume = F64 where it >= 0.0, "can't be negative"

pub type Hundredths = Decimal(2)
pub type Percent = Hundredths where 0 <= it <= 100
pub type Price = Hundredths where 0 <= it <= 1_000_000
pub type MassPercent = F64 where 0.0 <= it <= 100.0, "must be from 0 to 100"
pub type SettingCount = Int where it >= 1
pub type Name = Text where not it.is_blank(), "can't be blank"

// The grain sizes that one milling setting gives. A measured table is rounded, so its total may be
// a little off 100.
pub data Setting {
  name: Name,
  diameters_um: List<Amount>,
  mass_percent: List<MassPercent>,
  min_share: Share? = none,
  max_share: Share? = none,
  cost_per_kg: Price? = none,
}
  where diameters_um.size == mass_percent.size, "needs one mass_percent for each diameter",
    is_near_100(mass_percent), "mass_percent must total from 99 to 101",
    max_share == 0 or (min_share else 0) <= (max_share else 100), "min_share can't exceed max_share"

Setting is Json { null_is_none = false }

// A sampling time and its acceptance band, in percent of the dose released.
pub data Sampling { minute: Amount, low: Percent, reference: Percent, high: Percent }
  where low <= reference <= high, "needs low <= reference <= high"

pub data Study {
  dose_mg: Amount,
  solubility_mg_per_ml: Amount,
  density_g_per_ml: Amount = 1.3,
  diffusion_cm2_per_s: Amount = 5e-6,
  max_layer_um: Amount = 30.0,
  vessel_ml: Amount,
  sample_ml: SampleVolume,
  replace_samples: Bool = true,
  settings: List<Setting>,
  timetable: List<Sampling>,
  max_settings: SettingCount? = none,
}
  where settings.size > 0, "needs at least one milling setting",
    are_priced_alike(settings), "needs a cost_per_kg for every setting, or for none",
    timetable.size > 0, "needs at least one sampling time",
    is_in_order(timetable), "needs each sampling time to be later than the one before",
    sample_ml * (if replace_samples { 1.0 } else { F64(timetable.size) }) < vessel_ml,
    "has samples that would empty the vessel"

Study is Json { null_is_none = false }

pub fn parse(source: [u8]) -> Study {
  study = json.decode_strict<Study>(source, accepts_non_finite: false)

  // This isn't in Study's `where`, whose message couldn't give the name.
  Columns.of(study, yardstick: none).refuse_repeats()
  study
}

pub fn Study.prices(self) -> Prices? {
  claim if result is some(prices) {
    prices.per_kg.size == @settings.size
      and every i, setting in @settings { setting.cost_per_kg == prices.per_kg[i] }
  }

  claim if result is none {
    any setting in @settings { setting.cost_per_kg is none }
  }

  var per_kg = List<Price>()
  for setting in @settings { per_kg.push(try setting.cost_per_kg) }
  Prices { per_kg }
}

// Whether it gives any limit, even one that's at its default.
pub fn Study.has_limits(self) -> Bool {
  @max_settings is not none
    or @settings.any(setting => setting.min_share is not none or setting.max_share is not none)
}

pub fn Study.limits(self) -> Limits {
  claim result.ranges.size == @settings.size
  claim every blend: Blend {
    if blend.shares.size == @settings.size { result.are_kept_by(blend.shares) == @allows(blend) }
  }

  ranges = @settings.map(setting => {
    Range { least: setting.min_share else 0, most: setting.max_share else 100 }
  })

  Limits { max_settings: @max_settings else @settings.size, ranges }
}

// Whether a blend breaks none of the limits that the study gives.
pub spec fn Study.allows(self, blend: Blend) -> Bool {
  blend.shares.size == @settings.size
    and not (@max_settings is some(most) and blend.shares.count(share => share > 0) > most)
    and every i, share in blend.shares {
      not (@settings[i].min_share is some(least) and 0 < share < least)
        and not (@settings[i].max_share is some(most) and share > most)
    }
}

// Returns the volume of liquid in the vessel once `taken` samples have been withdrawn.
pub fn Study.volume_ml(self, taken: Size) -> F64 {
  if @replace_samples { @vessel_ml } else { @vessel_ml - F64(taken) * @sample_ml }
}

// The 1e-9 keeps rounding from refusing a total of exactly 99 or 101.
fn is_near_100(percents: [MassPercent]) -> Bool { (percents.sum() - 100.0).abs() <= 1.0 + 1e-9 }

fn are_priced_alike(settings: [Setting]) -> Bool {
  priced = settings.count(setting => setting.cost_per_kg is not none)
  priced == 0 or priced == settings.size
}

fn is_in_order(timetable: [Sampling]) -> Bool {
  every i in 1..timetable.size { timetable[i - 1].minute < timetable[i].minute }
}
