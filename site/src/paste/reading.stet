// Turns pasted text, in either format, into regions that can be drilled.
import ../map/region { fewest_regions }
import ../wording { covered_notice }
import ./geojson { read_geojson }
import ./lines { fitted_heading, read_lines }
import ./outline { Fitted, fit }
import ./unit_lines { KeptUnits, ListedUnit, keep_units, read_units }

const byte_order_mark = "\u{feff}"

pub type Reading = blank | refused(Text) | ready(Fitted, KeptUnits)

pub fn read_pasted(text: Str) -> Reading {
  content = text.strip_prefix(byte_order_mark) else text
  if content.is_blank() { return :blank }
  (outlines, units) = (if content.trim().starts_with("\{") {
    (read_geojson(content), List<ListedUnit>())
  } else {
    (read_lines(content), read_units(content))
  }) catch problem {
    return :refused(problem.reason)
  }

  fitted = fit(outlines, was_fitted: content.trim().starts_with(fitted_heading))
  if fitted.regions.size < fewest_regions {
    why = if fitted.covered.is_empty() { "" } else { " {covered_notice(fitted.covered)}" }
    return :refused("A map needs at least two named outlines.{why}")
  }

  :ready(fitted, keep_units(units, fitted.regions))
}
