// The wall map, as an SVG file.
import markup
import ./contour
import ./shade
import ./survey { Survey }
import ./volcano { Volcano }

pub fn draw(site: Volcano, survey: Survey) -> Text {
  relief = shade.relief(site.heights, site.plan.cell_meters)
  width = site.heights.columns * contour.units_per_cell
  height = site.heights.rows * contour.units_per_cell
  page: Html = """
    <svg xmlns="http://www.w3.org/2000/svg" viewBox="0 0 {width} {height}">
    <title>{site.plan.title}</title>
    {relief.layers}
    {shade.burial_bands(survey.burials, survey.trials)}
    </svg>

    """
  page.xml()
}
