// The story that comes with each job, and what there is to learn from it.
import ../rules/job { Job }

pub table title(job: Job) -> Str {
  :nest      => "Bird’s nest"
  :spool     => "From the spool"
  :curtain   => "Curtain"
  :t_shirt   => "T-shirt"
  :jeans     => "Jeans"
  :jam       => "Clunk"
  :coat      => "Coat"
  :attic     => "Attic find"
  :cushion   => "Cushion"
  :mystery   => "Mystery"
  :free_play => "Free play"
}

pub table story(job: Job) -> Str {
  :nest      => "“It looks all right on top, but loops are piling up underneath. The bobbin is down there, so it must be the bobbin. Mustn’t it?”"
  :spool     => "“It’s straight out of the box, with no needle and no upper thread. Where do I even start?”"
  :curtain   => "“It hemmed my jeans beautifully last week. Now it’s turning my new curtains into ruffles.”"
  :t_shirt   => "“It sews shirts and sheets without a murmur, but on this T-shirt it keeps leaving gaps.”"
  :jeans     => "“I made a lovely sheer blouse, and went straight on to hem these. I haven’t touched a thing!”"
  :jam       => "“It was sewing perfectly. Then I ran over a pin, there was a clunk, and now look.”"
  :coat      => "“Loops again, right after I stopped for more thread. But it’s never the bobbin, is it?”"
  :attic     => "“Grandma fought with it all one afternoon in 1987, and it’s been in the attic ever since.”"
  :cushion   => "“I basted the zip, and went on to the sides. It looked perfect until I stuffed it.”"
  :mystery   => "This one was left on the doorstep, with a scrap under its foot and no note."
  :free_play => "This machine is yours, and it came in perfect order. See what it takes to spoil a seam."
}

pub table moral(job: Job) -> Str {
  :nest                  => "Loops underneath are made of upper thread, so look above. Rethread with the foot up before you touch the bobbin or the dial."
  :spool                 => "Foot up to thread, every guide in its turn, and foot down to sew. Then try a scrap before the real thing."
  :curtain               => "Light cloth can’t resist a tight thread. When it gathers, and bobbin thread shows on top, ease the tension."
  :t_shirt               => "Skipped stitches are rarely about tension. Look at the needle, and give a knit a ballpoint. Then sew it with a zigzag, which stretches where a straight stitch would snap."
  :jeans                 => "A new fabric can need a new needle and a new tension. Heavy cloth takes a stout needle and a firmer pull."
  :jam                   => "After a jolt, check the whole path of the thread. If the needle hit something, replace it."
  :coat                  => "Sometimes it is the bobbin. A loop shows on the side opposite to the thread that’s slack."
  :attic                 => "One fault can hide another. The dial was turned right up while it did nothing, which is why threading comes first."
  :cushion               => "A seam can look perfect and still not hold. After basting, shorten the stitch again, and pull a test seam."
  :mystery or :free_play => "Threading first, then the needle, and the dial last of all. That order works on any machine."
}
