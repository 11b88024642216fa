# Door control unit, build 418: the fault log now prints the motor's temperature.

REGIONS
# name  origin  size  flash or ram
FLASH  0x08000000  64K  flash
RAM    0x20000000   8K  ram
CALIB  0x08010000   2K  flash

SECTIONS
# name  address  region, and for initialized variables: from  address  region
#   address  size  piece, or *fill* for padding
.vectors    0x08000000  FLASH
  0x08000000    192  startup.o
  0x080000c0     64  *fill*
.text       0x08000400  FLASH
  0x08000400     86  startup.o
  0x08000456      2  *fill*
  0x08000458    700  main.o
  0x08000714   1276  scheduler.o
  0x08000c10   5758  window_lift.o
  0x0800228e      2  *fill*
  0x08002290   4892  anti_pinch.o
  0x080035ac   3374  door_lock.o
  0x080042da      2  *fill*
  0x080042dc   3318  mirror.o
  0x08004fd2      2  *fill*
  0x08004fd4   4856  network.o
  0x080062cc   2156  motor_pwm.o
  0x08006b38   2874  can_messages.o
  0x08007672      2  *fill*
  0x08007674   4434  uds_server.o
  0x080087c6      2  *fill*
  0x080087c8    872  fault_log.o
  0x08008b30   2394  libcan.a(can_driver.o)
  0x0800948a      2  *fill*
  0x0800948c   2248  libcan.a(can_tp.o)
  0x08009d54     58  libcan.a(crc8.o)
  0x08009d8e      2  *fill*
  0x08009d90    142  libc.a(memcpy.o)
  0x08009e1e      2  *fill*
  0x08009e20    166  libc.a(memset.o)
  0x08009ec6      2  *fill*
  0x08009ec8    236  libm.a(sqrtf.o)
  0x08009fb4    276  libgcc.a(udivsi3.o)
  0x0800a0c8    612  libgcc.a(mulsf3.o)
  0x0800a32c    108  libc.a(snprintf.o)
  0x0800a398   7410  libc.a(vfprintf.o)
  0x0800c08a      2  *fill*
  0x0800c08c   4078  libc.a(dtoa.o)
  0x0800d07a      2  *fill*
  0x0800d07c   1990  libc.a(mprec.o)
  0x0800d842      2  *fill*
  0x0800d844   1372  libc.a(malloc.o)
  0x0800dda0     36  libc.a(sbrk.o)
  0x0800ddc4     14  libc.a(locale.o)
  0x0800ddd2      2  *fill*
  0x0800ddd4     90  libc.a(strlen.o)
  0x0800de2e      2  *fill*
  0x0800de30   1748  libgcc.a(adddf3.o)
  0x0800e504   1236  libgcc.a(muldf3.o)
  0x0800e9d8   1492  libgcc.a(divdf3.o)
  0x0800efac    144  libgcc.a(extendsfdf2.o)
.rodata     0x0800f03c  FLASH
  0x0800f03c    512  window_lift.o
  0x0800f23c   1344  can_messages.o
  0x0800f77c    486  uds_server.o
  0x0800f962      2  *fill*
  0x0800f964    233  fault_log.o
  0x0800fa4d      3  *fill*
  0x0800fa50    256  libcan.a(crc8.o)
  0x0800fb50     37  libcan.a(version.o)
  0x0800fb75      3  *fill*
  0x0800fb78    466  libc.a(vfprintf.o)
  0x0800fd4a      2  *fill*
  0x0800fd4c    296  libc.a(mprec.o)
.data       0x20000000  RAM  from 0x0800fe74 FLASH
  0x20000000     48  window_lift.o
  0x20000030     96  anti_pinch.o
  0x20000090     26  mirror.o
  0x200000aa      2  *fill*
  0x200000ac     64  libcan.a(can_driver.o)
  0x200000ec   1032  libc.a(malloc.o)
  0x200004f4    364  libc.a(locale.o)
.bss        0x20000660  RAM
  0x20000660    192  scheduler.o
  0x20000720   1024  anti_pinch.o
  0x20000b20    514  uds_server.o
  0x20000d22      2  *fill*
  0x20000d24    704  fault_log.o
  0x20000fe4    768  libcan.a(can_driver.o)
  0x200012e4    520  libcan.a(can_tp.o)
  0x200014ec     52  libc.a(malloc.o)
.stack      0x20001a00  RAM
  0x20001a00   1536  startup.o
.cal_window 0x08010000  CALIB
  0x08010000    384  window_lift.o
  0x08010180    416  anti_pinch.o
.cal_mirror 0x08010300  CALIB
  0x08010300    318  mirror.o
  0x0801043e      2  *fill*
.cal_id     0x08010600  CALIB
  0x08010600     64  uds_server.o

SYMBOLS
# address  size  piece  name
0x08000000    192  startup.o                vector_table
0x08000400     84  startup.o                Reset_Handler
0x08000454      2  startup.o                Default_Handler
0x08000454      2  startup.o                NMI_Handler
0x08000454      2  startup.o                SVC_Handler
0x08000458    412  main.o                   main
0x080005f4    288  main.o                   clock_init
0x08000714   1180  scheduler.o              sched_run
0x08000bb0     96  scheduler.o              SysTick_Handler
0x08000c10   3916  window_lift.o            window_step
0x08001b5c   1842  window_lift.o            window_learn_stops
0x08002290   3204  anti_pinch.o             pinch_detect
0x08002f14   1688  anti_pinch.o             ripple_count
0x080035ac   2630  door_lock.o              lock_step
0x08003ff2    744  door_lock.o              child_lock_step
0x080042dc   2412  mirror.o                 mirror_step
0x08004c48    906  mirror.o                 mirror_fold
0x08004fd4   3480  network.o                network_step
0x08005d6c   1376  network.o                network_sleep
0x080062cc   1536  motor_pwm.o              motor_drive
0x080068cc    620  motor_pwm.o              motor_current
0x08006b38   2874  can_messages.o           messages_poll
0x08007674   3310  uds_server.o             uds_dispatch
0x08008362   1124  uds_server.o             uds_read_faults
0x080087c8    164  fault_log.o              log_overheat
0x0800886c    708  fault_log.o              log_store
0x08008b30   1260  libcan.a(can_driver.o)   can_send
0x0800901c   1134  libcan.a(can_driver.o)   can_receive
0x0800948c   2248  libcan.a(can_tp.o)       can_tp_send
0x08009d54     58  libcan.a(crc8.o)         crc8
0x08009d90    142  libc.a(memcpy.o)         memcpy
0x08009d90    142  libc.a(memcpy.o)         __aeabi_memcpy
0x08009e20    166  libc.a(memset.o)         memset
0x08009ec8    236  libm.a(sqrtf.o)          sqrtf
0x08009fb4    276  libgcc.a(udivsi3.o)      __udivsi3
0x08009fb4    276  libgcc.a(udivsi3.o)      __aeabi_uidiv
0x0800a0c8    612  libgcc.a(mulsf3.o)       __mulsf3
0x0800a0c8    612  libgcc.a(mulsf3.o)       __aeabi_fmul
0x0800a32c    108  libc.a(snprintf.o)       snprintf
0x0800a398   7410  libc.a(vfprintf.o)       _svfprintf_r
0x0800c08c   3788  libc.a(dtoa.o)           _dtoa_r
0x0800cf58    290  libc.a(dtoa.o)           quorem
0x0800d07c    132  libc.a(mprec.o)          _Balloc
0x0800d100   1246  libc.a(mprec.o)          __multiply
0x0800d5de    612  libc.a(mprec.o)          __pow5mult
0x0800d844   1372  libc.a(malloc.o)         _malloc_r
0x0800dda0     36  libc.a(sbrk.o)           _sbrk_r
0x0800ddc4     14  libc.a(locale.o)         _localeconv_r
0x0800ddd4     90  libc.a(strlen.o)         strlen
0x0800de30   1748  libgcc.a(adddf3.o)       __adddf3
0x0800de30   1748  libgcc.a(adddf3.o)       __aeabi_dadd
0x0800e504   1236  libgcc.a(muldf3.o)       __muldf3
0x0800e504   1236  libgcc.a(muldf3.o)       __aeabi_dmul
0x0800e9d8   1492  libgcc.a(divdf3.o)       __divdf3
0x0800e9d8   1492  libgcc.a(divdf3.o)       __aeabi_ddiv
0x0800efac    144  libgcc.a(extendsfdf2.o)  __extendsfdf2
0x0800efac    144  libgcc.a(extendsfdf2.o)  __aeabi_f2d
0x0800f03c    512  window_lift.o            speed_ramp
0x0800f23c   1344  can_messages.o           message_table
0x0800f77c    486  uds_server.o             service_table
0x0800f964    233  fault_log.o              fault_texts
0x0800fa50    256  libcan.a(crc8.o)         crc8_table
0x0800fb50     37  libcan.a(version.o)      can_version
0x0800fb78    466  libc.a(vfprintf.o)       digit_tables
0x0800fd4c    296  libc.a(mprec.o)          __mprec_tens
0x20000000     48  window_lift.o            window_limits
0x20000030     96  anti_pinch.o             pinch_gains
0x20000090     26  mirror.o                 mirror_presets
0x200000ac     64  libcan.a(can_driver.o)   can_config
0x200000ec   1032  libc.a(malloc.o)         __malloc_av_
0x200004f4    364  libc.a(locale.o)         __global_locale
0x20000660    192  scheduler.o              task_states
0x20000720   1024  anti_pinch.o             current_history
0x20000b20    514  uds_server.o             uds_buffer
0x20000d24    640  fault_log.o              fault_ring
0x20000fa4     64  fault_log.o              message
0x20000fe4    768  libcan.a(can_driver.o)   can_mailboxes
0x200012e4    520  libcan.a(can_tp.o)       tp_buffer
0x200014ec     52  libc.a(malloc.o)         __malloc_info
0x20001a00   1536  startup.o                stack
0x08010000    384  window_lift.o            travel_curve
0x08010180    416  anti_pinch.o             force_limits
0x08010300    318  mirror.o                 mirror_angles
0x08010600     64  uds_server.o             part_number

REFERENCES
# piece  caller (optional)  ->  piece  symbol
startup.o               Reset_Handler  -> main.o                   main
startup.o               Reset_Handler  -> libc.a(memcpy.o)         memcpy
startup.o               Reset_Handler  -> libc.a(memset.o)         memset
main.o                  main           -> scheduler.o              sched_run
scheduler.o             sched_run      -> window_lift.o            window_step
scheduler.o             sched_run      -> door_lock.o              lock_step
scheduler.o             sched_run      -> mirror.o                 mirror_step
scheduler.o             sched_run      -> can_messages.o           messages_poll
window_lift.o           window_step    -> anti_pinch.o             pinch_detect
window_lift.o           window_step    -> motor_pwm.o              motor_drive
motor_pwm.o             motor_drive    -> fault_log.o              log_overheat
anti_pinch.o            pinch_detect   -> libm.a(sqrtf.o)          sqrtf
libm.a(sqrtf.o)         sqrtf          -> libgcc.a(mulsf3.o)       __aeabi_fmul
anti_pinch.o            ripple_count   -> libgcc.a(udivsi3.o)      __aeabi_uidiv
motor_pwm.o             motor_current  -> libgcc.a(udivsi3.o)      __aeabi_uidiv
can_messages.o          messages_poll  -> libcan.a(can_driver.o)   can_receive
can_messages.o          messages_poll  -> uds_server.o             uds_dispatch
uds_server.o            uds_dispatch   -> libcan.a(can_tp.o)       can_tp_send
libcan.a(can_tp.o)      can_tp_send    -> libcan.a(can_driver.o)   can_send
libcan.a(can_tp.o)      can_tp_send    -> libc.a(memcpy.o)         memcpy
libcan.a(can_driver.o)  can_send       -> libcan.a(crc8.o)         crc8
fault_log.o             log_overheat   -> libc.a(snprintf.o)       snprintf
fault_log.o             log_overheat   -> libgcc.a(extendsfdf2.o)  __aeabi_f2d
libc.a(snprintf.o)      snprintf       -> libc.a(vfprintf.o)       _svfprintf_r
libc.a(vfprintf.o)      _svfprintf_r   -> libc.a(dtoa.o)           _dtoa_r
libc.a(vfprintf.o)      _svfprintf_r   -> libc.a(locale.o)         _localeconv_r
libc.a(vfprintf.o)      _svfprintf_r   -> libc.a(strlen.o)         strlen
libc.a(vfprintf.o)      _svfprintf_r   -> libc.a(memcpy.o)         memcpy
libc.a(dtoa.o)          _dtoa_r        -> libc.a(mprec.o)          _Balloc
libc.a(dtoa.o)          _dtoa_r        -> libgcc.a(adddf3.o)       __aeabi_dadd
libc.a(dtoa.o)          _dtoa_r        -> libgcc.a(muldf3.o)       __aeabi_dmul
libc.a(dtoa.o)          _dtoa_r        -> libgcc.a(divdf3.o)       __aeabi_ddiv
libc.a(dtoa.o)          quorem         -> libgcc.a(udivsi3.o)      __aeabi_uidiv
libc.a(mprec.o)         _Balloc        -> libc.a(malloc.o)         _malloc_r
libc.a(malloc.o)        _malloc_r      -> libc.a(sbrk.o)           _sbrk_r
