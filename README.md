# Parent Reel Slitting Register

An HTTP service that records how paper reels are cut into customer rolls, and holds exactly the rolls that contain a flagged defect.
