# Sizes for passthrough.frame. Append these lines to it to chart its memory.
size 4128x2208x4    panel layers
size 2064x2208x8    hdr.L hdr.R history.L history.R next_history.L next_history.R
size 2064x2208x4    albedo.L albedo.R normal.L normal.R depth.L depth.R scene.L scene.R
size 2064x2208x4    room.L room.R debug_view.L
size 1032x1104      ao.L ao.R
size 516x552x8      glow.L glow.R
size 1280x960x4     camera.L camera.R clean.L clean.R
size 640x480        hands
size 4096x4096x4    shadow_raw
size 1024x1024x4    shadow menu
size 256x256x6x8    sky
size 64x64x8        lens_map
size 256x4          exposure
