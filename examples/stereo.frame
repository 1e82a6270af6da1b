frame Simple stereo           # the title, which is optional
input lens                    # buffers that are there before the frame starts
output panel                  # buffers that are needed after it ends

pass shadows  writes shadow
pass light.L  reads shadow  writes color.L
pass light.R  reads shadow  writes color.R
pass debug    reads color.L  writes view
pass warp     reads color.L color.R lens  writes panel
