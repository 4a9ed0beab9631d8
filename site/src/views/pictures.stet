// Small pictures of a region or a map, which stand by themselves and not on a sheet.
import ../map/atlas { Atlas }
import ../map/geometry { sheet_height, sheet_width }
import ../map/paths { islands_path }

// Every silhouette fills the same square, so its size gives nothing away.
pub view Silhouette(atlas: Frozen<Atlas>, region: Int) {
  live shape = atlas.shapes[region]
  live middle = @shape.bounds.middle()
  live half = F64(@shape.bounds.span()) * 0.54

  <svg
    class="silhouette"
    viewBox="{F64(@middle.x) - @half} {F64(@middle.y) - @half} {2.0 * @half} {2.0 * @half}"
    aria-hidden="true"
  >
    <path d={islands_path(@shape.silhouette)}/>
  </svg>
}

// `paths` has each region's outline, and `shades` its mastery.
pub view Thumbnail(paths: [Text], shades: [Int] = []) {
  <svg class="thumbnail" viewBox="0 0 {sheet_width} {sheet_height}" aria-hidden="true">
    for region, path in paths key region {
      <path class="shade-{shades.get(region) else 0}" d={path}/>
    }
  </svg>
}
