// Which causes the report has to blame for a misplaced hole. This file is only for proofs.
import ./inspection { Cause, Share }
import ./units { Point, squared_distance }

// The square of the miss that's left once a share is cured.
spec fn left_by_cure(share: Share, miss: Point) -> Int { squared_distance(share.amount, miss) }

pub spec fn push(share: Share, miss: Point) -> Int {
  share.amount.x * miss.x + share.amount.y * miss.y
}

// Nobody can crank finer than one division, which is 0.050 mm.
pub spec fn is_small(share: Share) -> Bool {
  -50 < share.amount.x < 50 and -50 < share.amount.y < 50
}

// A small share is in the running only if no other kind pushes the hole along its miss. Between
// divisions never is.
pub spec fn may_lead(share: Share, shares: [Share], miss: Point) -> Bool {
  share.cause != :between
    and (not is_small(share) or every other in shares { is_small(other) or push(other, miss) <= 0 })
}

// Of the shares that may lead, the best cure does if any one cure saves the hole, and otherwise the
// hardest push along the miss does. A tie goes to the first listed.
pub spec fn leads(shares: [Share], miss: Point, tolerance: Int, cause: Cause) -> Bool {
  can_be_saved = any share in shares {
    may_lead(share, shares, miss) and left_by_cure(share, miss) <= tolerance * tolerance
  }

  any at, main in shares {
    main.cause == cause and may_lead(main, shares, miss) and every other_at, other in shares {
      not may_lead(other, shares, miss)
        or if can_be_saved {
          (left_by_cure(main, miss), at) <= (left_by_cure(other, miss), other_at)
        } else {
          (-push(main, miss), at) <= (-push(other, miss), other_at)
        }
    }
  }
}

pub spec fn spoils_alone(shares: [Share], tolerance: Int, cause: Cause) -> Bool {
  any share in shares {
    share.cause == cause and squared_distance(Point {}, share.amount) > tolerance * tolerance
  }
}
