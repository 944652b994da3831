#!/bin/sh
# Adds the package to a new program, as a user would, and expects no warning. An importer's build
# proves the guards again with less to go on, so it can refuse code that `stet prove` passes here.
set -eu

# If even one guard or loop needs the prover of claims, an importer has to prove every claim again,
# which takes minutes and not seconds. State the fact in a `where`, a `require` or a short claim.
if stet check -v bvp.stet 2>&1 | grep 'left to the prover of claims'; then exit 1; fi

package=$PWD
scratch=$(mktemp -d)
trap 'rm -rf "$scratch"' EXIT
cd "$scratch"
stet new user tool empty > /dev/null 2>&1
cd user

if ! stet add "$package" you/bvp > ../added 2>&1 || grep -Eqi 'panic|unproved|terminate' ../added
then
  cat ../added
  exit 1
fi

if stet check -v deps/you.bvp/bvp.stet 2>&1 | grep 'left to the prover of claims'; then exit 1; fi

# The equations can fail in a way of their own, which makes a new instance of the generic code. The
# user's claim relies on those of `solve`, so they're proved again for that instance.
cat > src/main.stet <<'END'
import you/bvp

data TooHot {}

fn grow() -> bvp.Solution {
  claim if succeeds { every residual in result.residuals { residual <= 1e-4 } }

  bvp.solve(
    from: 0.0,
    to: 1.0,
    equations: (_x, y, _k) => if y[0] > 9.0 { fail TooHot {} } else { [y[0]] },
    conditions: (left, _right, _k) => [left[0] - 1.0],
    guess: _x => [1.0],
  )
}

// One solution is the guess and the starting mesh for the next, as the README advises.
fn grow_again(easier: bvp.Solution) -> bvp.Solution {
  claim if succeeds { every residual in result.residuals { residual <= 1e-4 } }
  claim if succeeds { every error in result.errors { error.is_finite() } }

  bvp.solve(
    from: 0.0,
    to: 1.0,
    equations: (_x, y, _k) => [y[0]],
    conditions: (left, _right, _k) => [left[0] - 1.0],
    guess: x => easier.at(x),
    options: bvp.Options { starting_mesh: easier.mesh(), accuracy: 1e-9 },
  )
}

fn main() { Console.print(grow_again(grow()).at(1.0)[0].to_fixed(4)) }
END

stet prove
test "$(stet run src/main.stet)" = 2.7183
