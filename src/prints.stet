// What it means for a finished print to obey a source, by the limits as that source states them.
// It's only for claims, and shares nothing with the code that converts and combines those limits.
import ./crop { Crop, Photo }
import ./framing { PrintSize }
import ./terms { Background, Limits, Terms }

// One crop of a photograph, on paper.
pub spec data Print { photo: Photo, background: Background, area: Crop, size: PrintSize }

// Says whether a distance in the photograph is on the print, and within the limits there.
pub spec fn Print.keeps_within(self, pixels: Int, limits: Limits) -> Bool {
  0 <= pixels <= @area.height
    and (if limits.min is some(:fixed(least)) { pixels * @size.height >= least * @area.height })
    and (if limits.max is some(:fixed(most)) { pixels * @size.height <= most * @area.height })
    and (if limits.min is some(:share(least)) { pixels * 10_000 >= least * @area.height })
    and (if limits.max is some(:share(most)) { pixels * 10_000 <= most * @area.height })
}

pub spec fn Print.obeys(self, terms: Terms) -> Bool {
  bottom = @area.top + @area.height
  @area.height > 0
    and @area.width * @size.height == @area.height * @size.width
    and (if terms.size is some(size) {
      size.width == :fixed(@size.width) and size.height == :fixed(@size.height)
    })
    and @keeps_within(@photo.chin - @photo.crown, terms.head)
    and @keeps_within(bottom - @photo.eyes, terms.eye_height)
    and @keeps_within(@photo.crown - @area.top, terms.top_margin)
    and @keeps_within(bottom - @photo.chin, terms.chin_margin)
    and (if terms.min_dpi is some(dpi) { @area.height * 25_400_000 >= dpi * @size.height })
    and (if terms.backgrounds is some(allowed) { @background.is_among(allowed) })
}
