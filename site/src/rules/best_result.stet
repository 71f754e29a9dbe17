// A best result is the worst miss on the best accepted part, in microns. The three jobs and a
// class's drawings save theirs in different places, and both go by these rules.

// Saved text may be damaged, so a miss that no accepted part could have is ignored.
pub fn trusted(saved: Int?, tolerance: Int) -> Int? {
  claim result == if saved is some(best) and 0 <= best <= tolerance { saved } else { none }

  miss = try saved
  if 0 <= miss <= tolerance { miss } else { none }
}

// What to save once a part has been accepted with `miss`. The smaller miss wins.
pub fn after_pass(saved: Int?, miss: Int, tolerance: Int) -> Int {
  claim result
    == if saved is some(best) and 0 <= best <= tolerance { min(best, miss) } else { miss }

  min(miss, trusted(saved, tolerance) else miss)
}
