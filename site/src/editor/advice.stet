// What the page says to help with drawing.
import ../rules/pen { Slip, Tool }
import ../rules/route { Snag }

pub table how_to_use(tool: Tool) -> Str {
  :island                          => "Draw a loose loop to raise an island. Overlap one to make it bigger."
  :water                           => "Draw a loop over the land to carve a bay, a lake or a strait."
  :stamp(:woods | :rocks | :hills) => "Dab or drag on the land. Dabs that touch become one landmark."
  :stamp(:wreck)                   => "Tap the water to sink a ship there."
  :stamp(_)                        => "Tap the land to put it there."
  :keep_out                        => "Draw a loop round somewhere that the hunters mustn't go. A straight stroke makes a fence."
  :trail                           => "Draw the way from the start to the chest. Begin on the X to carry a trail on."
  :eraser                          => "Rub out landmarks, the trail or a Keep out patch. Tap bare land to remove its whole island."
}

pub table what_went_wrong(slip: Slip) -> Str {
  :no_new_land      => "That made no new land. Hold and drag a wide loop out over the sea."
  :no_land_covered  => "That took no land away. Hold and drag a loop round part of an island."
  :needs_land       => "That would sink. Put it on an island."
  :needs_water      => "A wreck belongs in the water."
  :no_room          => "There's something there already."
  :only_a_tap       => "A tap keeps nobody out. Hold and drag a loop, or a straight stroke for a fence."
  :nothing_to_erase => "There's nothing there to rub out."
  :bad_trail(snag)  => how_to_mend(snag)
}

pub table how_to_mend(snag: Snag) -> Str {
  :not_drawn       => "There's no trail yet. Pick Trail, and draw the way to the chest."
  :too_short       => "That trail is too short. Hold and drag from the start to the chest."
  :ends_at_sea     => "That trail ends in the water. End it on land, where a chest can be buried."
  :no_way_through  => "No whole paces reach that spot. End the trail a little further inland."
  :starts_in_patch => "That trail starts in a Keep out patch. Start it outside."
  :ends_in_patch   => "That trail ends in a Keep out patch. End it outside."
  :blocked         => "A Keep out patch blocks that trail. Draw a way round it."
}
