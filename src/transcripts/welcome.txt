              ,                             ,
         __.-'(__                         __)'-.__
     _.-'  o     '-.     WORDS UNDER   .-'     o  '-._
    '--.__   _,--._ \   THE DOLPHINS  / _.--,_   __.--'
          '\(      ) )               ( (      )/'
  ~^~^~^~^~^~^~^~ /_^_\ ~^~^~^~^~^~ /_^_\ ~^~^~^~^~^~^~^~

A winter storm has bared the pavements of Halcyra, a seaside town that no
history mentions. You have three summers, a soft brush and no
qualifications.

You also have Dr. Hester Quarrie, who owns a ruler and a card index. She
knows every phrase on every floor that's been cleared, and has never once
stopped to think what they say. When a line tells you more than it tells
her, 'cite' it.

This is town number 7. Start with 'brush 1', or type 'help'.

