// Which blends the plant can make.
import ./blends { Blend, Share }

// A setting's share has to be 0, or else from `least` to `most`.
pub data Range { least: Share = 0, most: Share = 100 }

// `ranges` has an item for each setting.
pub data Limits { max_settings: Int, ranges: List<Range> } where max_settings >= 1

pub fn Limits.allow(self, blend: Blend) -> Bool {
  require blend.shares.size == @ranges.size
  claim result == @are_kept_by(blend.shares)

  blend.shares.count(share => share != 0) <= @max_settings and every i, share in blend.shares {
    share == 0 or @ranges[i].least <= share <= @ranges[i].most
  }
}

pub spec fn Limits.are_kept_by(self, shares: [Share]) -> Bool {
  shares.size == @ranges.size
    and shares.count(share => share > 0) <= @max_settings
    and every i, share in shares {
      if share > 0 { @ranges[i].least <= share and share <= @ranges[i].most }
    }
}
