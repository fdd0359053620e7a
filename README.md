# slotfit

Places items into ordered slots when each item accepts only a consecutive range of them.
